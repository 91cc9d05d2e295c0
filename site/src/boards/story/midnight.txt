Col. Pike: You have always envied my vegetables, madam.
Lady Maud: Gerald, it is midnight.

Police: We've found prints, sir. Small and cloven.
Col. Pike: Good God. So she's in league with him.

Vicarage: If the Bishop's there, tie him to a post.
Station: If you say so, Vicar.

Dr. Amory: My car has stopped in the ford.
Garage: It hasn't, Doctor. It just went past here.

Lock House: Landing.
Police: Right.

Mill Farm: I've boiled the water. Now what?
Nurse Edie: Boil some more. It keeps you out of the way.

Tom Bunce: Mother, I can't find the ring.
Mrs. Bunce: Where were you last kneading?

Miss Finch: She left the exchange door wide open.
Miss Wren: Why, anything might wander in.

Gazette: Is it true there's a crime wave?
Police: There's a crime, and there's a wave.
