Col. Pike: Constable, my prize marrow has been kidnapped.
Police: When did you last speak to it, sir?

Vicarage: Has anyone there seen the Bishop?
The Plough: The goat, Vicar, or the other one?

Tom Bunce: Edie, I've been meaning to ask you something.
Nurse Edie: Speak up, Tom. The line's all knots.

Mill Farm: Rose says the baby's coming tonight.
Dr. Amory: Nonsense. It isn't due till Thursday.

Miss Finch: Mabel has left the switchboard. At a run!
Miss Wren: Don't hang up. I'm fetching a chair.
