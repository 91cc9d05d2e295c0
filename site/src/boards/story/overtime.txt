Butcher: Your usual, Mrs. Gammidge?
Mrs. Gammidge: No. He's home early.

Station: The 9:15 is running on time.
Signal Box: That's yesterday's.

Library: Your book is eleven years overdue.
Maj. Tubb: Don't tell me how it ends.

Mr. Ottery: Is that the speaking clock?
Mrs. Ottery: It's late, Arthur. Come home.

Belfry: We've lost a ringer.
Vicarage: Have you tried looking up?

Chemist: Did the sleeping draught work?
Mr. Dabney: It did until you rang.

Miss Finch: I never repeat gossip.
Miss Wren: Then I'll listen carefully.

School: So Albert is ill. Who's speaking?
Albert: This is my father.

Dairy: Your cow is in our kitchen.
Mill Farm: She likes to see where it goes.

Col. Pike: I'm starting again, with a pumpkin.
Police: I'll put on an extra man.

The Plough: You've left your teeth here.
Maj. Tubb: Don't let them order anything.

Gazette: Can you confirm that you're dead?
Mr. Dabney: I'd rather not comment.

Lady Maud: There's a man here about the drains.
Plumber: Yes, my lady. I'm on your other telephone.

Tom Bunce: How many tiers for the cake?
Nurse Edie: Stop when you need the ladder.

Garage: We've found the rattle, Doctor.
Dr. Amory: Keep it. The baby has another.

Palace: The Bishop will come on Sunday.
Vicarage: We'll have both of them labeled.

Post Office: Your parcel is ticking.
Watchmaker: Oh, good. It wasn't when I sent it.

Mrs. Amory: Is that Harrow two-one?
Lock House: No, but I'm glad of the company.

Coastguard: Is it raining where you are?
Lock House: Only upstairs.

Mabel: Are you still on? Go home.
You: Just one more board.
