Mill Farm: It's a girl! Eight pounds!
Everyone: Hooray! Now let us sleep.

Vicarage: And what is she to be called?
Mill Farm: Mabel Edith Norton, after the motorcycle.

Police: Your goat's asleep behind the switchboard.
Vicarage: So that's who made the knots.

Police: We've found Boudicca, sir. She's in the goat.
Col. Pike: Did she suffer?

Lady Maud: Show my cucumbers instead, under both our names.
Col. Pike: Maud. I hardly know what to say.

Vicarage: About the rope. I can explain.
Palace: His Lordship says it was oddly restful.

Station: He'll give the ring back on one condition.
Tom Bunce: Of course he can do the wedding.

Tom Bunce: Edie, can you hear me now?
Nurse Edie: Clear as a bell, Tom.

Tom Bunce: Then will you marry me?
Nurse Edie: Yes. I heard you at ten, you goose.

Miss Finch: She said yes!
Miss Wren: I know, dear. We all know.

Dr. Amory: I'm down. Tell Rose not to start without me.
Mill Farm: Take your time, Doctor.

Coastguard: There's an Austin here, making for France.
Garage: Best run it's had in years.

Lock House: Do you want to buy a trout? It was in my bed.
The Plough: Is it fresh?

Gazette: New headline: QUIET NIGHT IN LITTLE HARROW.
Printer: That'll fit.

Fire Station: Where's our ladder?
Garage: The cat's got it.

Head Office: Any irregularities to report?
Post Office: None that spring to mind.

Miss Wren: Same time tomorrow?
Miss Finch: I shall bring sandwiches.

Mabel: I heard Rose call, and I just ran. Is it a mess?
You: Not a crossed line in the house.
