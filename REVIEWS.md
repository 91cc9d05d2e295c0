# Reviews

## 2027-01-09, at ace2eb6

One bug was found, and there are three things for the owner to decide. All were seen in Chromium, at
1280 by 800 unless another size is given. Places are in the board's 2,000 units.

### Bug: rolling the wheel over a cluster's panel can swing the whole cluster

- **Input.** On a fresh 2 am, rest the mouse on panel A's face, just inside its top corner, at (672, 175).
  Without moving the mouse, roll the wheel three notches down, and then three up.
- **Right answer.** A turns 45 degrees where it stands, and then turns back. No other panel moves, and it's
  the dealt layout, with "1 move". README.md says that rolling the wheel over a panel turns it, that a run of
  turns by the wheel is one move, and that a run that adds up to nothing leaves every panel exactly where it
  was. That's what happens with the mouse on A's letter.
- **What it did.** The first notch turned A. The second and third turned the whole cluster, so A went from
  (672, 308) to (750, 433), B from (200, 453) to (269, 323), and C from (561, 789) to (413, 794). The three
  notches back did nothing. It says "2 moves", which count toward the best score. Undo does bring it back.
- **Also seen** on B and C, with the mouse 85% or 92% of the way from the center to a corner, but not at 75%.
  On B at 92%, one steady roll turned B, the cluster, B and the cluster again, for "4 moves". A roll that
  begins on the halo, at (560, 610), turns the cluster for two notches and then stops.

### For the owner to decide

1. **After Start over, dealing doesn't ask, and the game that Undo could bring back is lost for good.** On an
   overtime board, flip three panels, press Start over, and press Busy. There's a new board at once, and Undo
   is unavailable. README.md gives this as a decision, but the ticket says that dealing "still asks first",
   and Start over no longer does, so nothing warns of the loss. Moves that Redo could bring back go the same
   way, after undoing to "0 moves".
   A stray click can do it. On a won overtime board at 1366 by 768, Start over moves the buttons down 21
   pixels, which puts Quiet under a mouse that was on the top of Start over. A second click there, 0.3 s
   later, dealt a new board. One that the browser reported as a double click did no harm.
2. **The Extra lamp never lights.** Winning an overtime board leaves it as it was, though README.md said that
   a win lights a board's lamp. It now says so only of shifts.
3. **A reload opens the board that any tab used last.** Play 11 pm in one tab, open 6 am in another, and
   reload the first. It shows 6 am. No saved game is lost.

### Tried, with nothing wrong

- 1,560 random drags, stackings, keys, hints, Start overs, undos and redos on four shifts. After each, the
  layout and the moves matched a plain list, the tangles and clear calls matched an exact count from the
  drawing, and a second tab agreed.
- Start over as the oldest of 1,000 steps, and one step beyond. Undoing it after another tab had opened the
  board, reloaded and shown a hint. Double clicks or taps on it at eight window sizes, on "On to 11 pm" and on halos.
- 3,277 hints, from 215 overtime boards that were heaped, scattered or pressed to the edges. Each left the
  count that it promised, every board was won, and none set a best score. The slowest took 285 ms, and the
  slowest of 450 deals took 29 ms.
- The advice's limit. A random search with two like panels stacked, for 18 pairs on small boards that need a
  flip, found no win without one.
- Full storage, which is reported, and saved once there's room. A save with a pose off the board, which gives
  a fresh game and keeps the old text. Caps Lock, and keys while the help is open.
