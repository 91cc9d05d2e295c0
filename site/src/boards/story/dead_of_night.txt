Lock House: Two women just flew over my lock.
Gazette: How do you spell 'flew'?

Mill Farm: Nurse is here! She came through the hedge.
Mrs. Amory: How nice. Harold is still in his tree.

Nurse Edie: All's well. The father has fainted.
Hospital: Leave him where he is.

Vicarage: Is he chewing the rope?
Station: No, he's writing to the Archbishop.

Station: Vicar, does your goat wear gaiters?
Vicarage: Oh. Oh dear me.

Station: His Lordship has broken a tooth on your bun.
Tom Bunce: Oh, thank heaven!

Police: The trail of pips leads up the High Street.
Col. Pike: Pips? Then I must be brave.

Lady Maud: You left your hat among my cucumbers.
Col. Pike: They are very fine cucumbers, Maud.

Miss Finch: If Mabel's out, who is working the board?
Miss Wren: Hush. I think they can hear us.

Miss Wren: Whoever it is has lovely quick hands.
Miss Finch: Mabel never got my crackle out.

Garage: Can I borrow your ladder for a doctor?
Fire Station: Bring it back. We've a cat at nine.

Printer: MARROW, FLOOD or BISHOP? I've room for one.
Gazette: Use smaller letters.

Police: How's the river now?
Lock House: It's gone back down for its slippers.

The Plough: Send round forty pints.
Dairy: Of milk? Is somebody ill?

Mrs. Bunce: Wash it before you give it to her.
Tom Bunce: But it's been blessed, Mother.

Post Office: Something is snoring in the exchange.
Police: Stay there. I'll bring the big net.
