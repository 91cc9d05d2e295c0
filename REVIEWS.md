# Reviews

## 2027-01-09, at ace2eb6

One bug was found, and there are three things for the owner to decide. All were seen in Chromium, at
1280 by 800 unless another size is given. Places are in the board's 2,000 units.

### Bug: rolling the wheel over a cluster's panel can swing the whole cluster

- **Input.** On a fresh 2 am, rest the mouse on panel A's face, just inside its top corner, at (672, 175).
  Without moving the mouse, roll the wheel three notches down, and then three up.
- **Right answer.** A turns 45 degrees where it stands, and then turns back. No other panel moves, and it's
  the dealt layout, with "1 move". README.md says that rolling the wheel over a panel turns it, that a run of
  turns by the wheel is one move, and that a run that adds up to nothing leaves every panel exactly where it
  was. That's what happens with the mouse on A's letter.
- **What it did.** The first notch turned A. The second and third turned the whole cluster, so A went from
  (672, 308) to (750, 433), B from (200, 453) to (269, 323), and C from (561, 789) to (413, 794). The three
  notches back did nothing. It says "2 moves", which count toward the best score. Undo does bring it back.
- **Also seen** on B and C, with the mouse 85% or 92% of the way from the center to a corner, but not at 75%.
  On B at 92%, one steady roll turned B, the cluster, B and the cluster again, for "4 moves". A roll that
  begins on the halo, at (560, 610), turns the cluster for two notches and then stops.

### For the owner to decide

1. **After Start over, dealing doesn't ask, and the game that Undo could bring back is lost for good.** On an
   overtime board, flip three panels, press Start over, and press Busy. There's a new board at once, and Undo
   is unavailable. README.md gives this as a decision, but the ticket says that dealing "still asks first",
   and Start over no longer does, so nothing warns of the loss. Moves that Redo could bring back go the same
   way, after undoing to "0 moves".
   A stray click can do it. On a won overtime board at 1366 by 768, Start over moves the buttons down 21
   pixels, which puts Quiet under a mouse that was on the top of Start over. A second click there, 0.3 s
   later, dealt a new board. One that the browser reported as a double click did no harm.
2. **The Extra lamp never lights.** Winning an overtime board leaves it as it was, though README.md said that
   a win lights a board's lamp. It now says so only of shifts.
3. **A reload opens the board that any tab used last.** Play 11 pm in one tab, open 6 am in another, and
   reload the first. It shows 6 am. No saved game is lost.

### Tried, with nothing wrong

- 1,560 random drags, stackings, keys, hints, Start overs, undos and redos on four shifts. After each, the
  layout and the moves matched a plain list, the tangles and clear calls matched an exact count from the
  drawing, and a second tab agreed.
- Start over as the oldest of 1,000 steps, and one step beyond. Undoing it after another tab had opened the
  board, reloaded and shown a hint. Double clicks or taps on it at eight window sizes, on "On to 11 pm" and on halos.
- 3,277 hints, from 215 overtime boards that were heaped, scattered or pressed to the edges. Each left the
  count that it promised, every board was won, and none set a best score. The slowest took 285 ms, and the
  slowest of 450 deals took 29 ms.
- The advice's limit. A random search with two like panels stacked, for 18 pairs on small boards that need a
  flip, found no win without one.
- Full storage, which is reported, and saved once there's room. A save with a pose off the board, which gives
  a fresh game and keeps the old text. Caps Lock, and keys while the help is open.

## 2027-01-09, a second review, at 335dd2e

This looked where the first didn't: short windows and tablets, presses that run into each other, held keys,
and things that happen during a drag. Three bugs were found, and Undo takes back any move that they make.
All were seen in the released site, in Chromium, at 1280 by 800 unless another size is given. Sizes are of the
page, without the browser's bars. The code hasn't changed since the first review, so its bug is still open.

### Bug 1: picking a panel and then dragging it at once also flips it

- **Input.** On a fresh 11 pm, click A's letter with the mouse. Press there again 0.2 s later, drag 100 pixels to
  the right, and let go. The second press and its release were sent with a click count of 2, as for any press
  that comes soon after a click in the same place. No real mouse was tried, and systems may differ in
  whether they keep that count through a drag.
- **Right answer.** A slides from (1107, 843) to (1414, 843), with 10 tangles and "1 move". That's what's shown
  during the drag, and README.md says that letting go gives just the layout that was being shown, as one move.
  It's what happens with a click count of 1.
- **What it did.** A slid, and was then flipped, with 9 tangles and "2 moves". The extra move counts toward the
  best score, and it takes two Undos to go back.
- **It can flip a panel that was never pressed.** Pick A, click its ring at (1332, 843), press there again at once,
  and drag the ring until the mouse is on B's letter. On letting go, A is turned and B is flipped.

### Bug 2: on a tablet, dragging on a won board makes the board jump, and the panel goes astray

- **Input.** On a touch screen of 1024 by 768, win a fresh 10 pm by taking three hints. Put a finger on A's
  letter, move it 18 pixels straight to the right, and lift it.
- **Right answer.** The board stays still, and A slides level, from (592, 1525) to (681, 1525). A finger that goes
  out and comes back to the same pixel leaves A where it was, with "3 moves". At 1180 by 750, the slide is
  level and the finger that comes back changes nothing.
- **What it did.** The whole board dropped 15 pixels as the drag began, so A went up it, to (681, 1452). The win
  was gone, with 1 tangle. Going out and back left A at (592, 1452), with "4 moves".
- **Also seen** by touch at 1080 by 740 and 1133 by 680, and by mouse at 1024 by 768 and 1100 by 800. The board
  jumps the other way at the moment of a win, by 20 pixels on 11 pm at 1024 by 650.

### Bug 3: in a short, wide window, clearing a call or winning scrolls the page

- **Input.** At 1097 by 520, as on a small laptop with its display enlarged, open a fresh 11 pm, stay at the top of
  the page, and press H eight times. The last press wins.
- **Right answer.** The page stays where it is. README.md says that a win doesn't scroll the page.
- **What it did.** The win scrolled it by 13 pixels. On 2 am the second hint, which doesn't win, scrolled it by 34,
  which put the top of the board out of sight. On one Quiet board the first hint scrolled it by 96, which hid 73
  of the board's 406 pixels.
- **Also seen** on 10 of 12 overtime boards at 1280 by 585 and 1366 by 600, by up to 31 pixels. Nothing scrolled
  on three boards at 1366 by 641.

### For the owner to decide

1. **Holding H takes hints unseen.** The key repeats, so each offer is played as soon as it's shown. A press and five
   repeats on a fresh 4 am gave "3 moves, 3 hints". A double click on Hint also shows an offer and takes it.
2. **The outer edge of a halo can't be double-clicked or double-tapped.** The first press picks the cluster, and its
   ring appears under the second. On a fresh 2 am, nothing happened at 18 of 173 places on the halo, such as
   (640, 970). README.md says both that two taps on a halo turn it over, and that a tap on a ring parts them.
3. **F does nothing with a Russian keyboard layout,** though Ctrl+Z works.

### Tried, with nothing wrong

- 176 random drags by mouse and finger, with 880 steps among which were keys, the wheel, Start over, a change of
  board, and another tab's hints and deals. Nothing panicked or stuck, each drop gave the layout that was shown,
  and each of the eight games came back after a reload.
- Holding E through a win several times over, with a second tab following, hidden or in sight. It stayed one move.
- Leaving the page and coming Back after another tab had moved. Another tab dealing while "Give up this board?"
  was open. Storage being cleared in the middle of a game, which the next move saved again.
- Keys while that question is open, the browser's own Ctrl and Alt keys, Enter held on Start over and Undo, a drop far
  outside the window, and 90 one-degree steps of the wheel with the advice open on 6 am.
- Three boards played to a win at each of ten window sizes, down to 320 wide. None overflowed sideways.
