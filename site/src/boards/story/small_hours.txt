Station: He's tied up, but he's taking it badly.
Vicarage: Scratch him behind the ears.

Mrs. Amory: My husband is up a willow by the ford.
Police: Is that usual for a Tuesday, madam?

Nurse Edie: The bridge is out. I can't get to you.
Mill Farm: But I've filled every pan in the house!

Tom Bunce: It's in one of two hundred buns.
Mrs. Bunce: Then you'd better not sell any.

Mrs. Bunce: You haven't sold any, have you?
Tom Bunce: Only the one, to the station.

Lady Maud: The Colonel is in my cucumber frame.
Police: He says he's undercover, my lady.

Lock House: Have you lost a small green Austin?
Garage: It's the doctor's. Let it through.

Miss Wren: A motorcycle has stopped at Nurse Edie's!
Miss Finch: Stand on the piano and tell me more.

Miss Finch: Which way did they go?
Miss Wren: At the river, dear. Very fast.

Palace: May I speak to His Lordship?
Station: He can't come to the telephone just now.

Gazette: Hold the front page.
Printer: We've only got the one.

The Plough: We're closed, and there's nobody here.
Police: Then tell nobody he's flat on the high notes.
