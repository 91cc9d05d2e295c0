// Ties the calls to their cords: which are picked out, and which has just come clear.
import ../rules/tangles { Tangle }
import ./hand
import ./play
import ./sound

// The call that the pointer is over, in the list.
pub var traced: Size? = none

// The last call that a move cleared, on this board.
var latest: Size? = none

pub live newest = if @latest is some(cord) and play.heard.get(cord) is some(:clear(_)) {
  @latest
} else {
  none
}

pub fn trace_cord(cord: Size?) { @traced = cord }

pub fn is_picked_out(cord: Size) -> Bool {
  if @traced is some(traced) { return cord == traced }
  piece = hand.selected else return false
  ends = play.shown.cords[cord]
  piece.holds(ends.from.panel) or piece.holds(ends.to.panel)
}

// Takes the tangles from before and after a move, and sounds the best thing that it did.
pub fn notice(before: [Tangle], after: [Tangle]) {
  clear = List
    .filled_by(play.shown.cords.size, i => i)
    .filter(cord => not after.any(it => it.involves(cord)))
  freed = clear.first_where(cord => before.any(it => it.involves(cord))) else return
  @latest = freed
  sound.play(if play.is_won { :ring } else { :chime(clear.size) })
}

pub fn forget() { (@traced, @latest) = (none, none) }
