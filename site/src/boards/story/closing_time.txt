Police: Any distinguishing marks on the marrow?
Col. Pike: She weighs four stone and answers to Boudicca.

The Plough: He's been in. Ate a beer mat and left.
Vicarage: That could still be either of them.

Lock House: River's up to my second stair.
Police: Ring back when it gets to the landing.

Tom Bunce: I said, would you ever think of marr...
Nurse Edie: Marrows? Not you as well, Tom.

Mill Farm: We told the baby about Thursday.
Dr. Amory: Very well. I'll find my trousers.

Miss Wren: Mabel took her brother's motorcycle.
Miss Finch: In that hat?

Station: There's a bishop here, and nobody to meet him.
Palace: Keep him dry and give him a bun.
