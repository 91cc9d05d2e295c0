// What presses on the board come to: drags, double taps and double clicks.
import ./bearing
import ./board { Board }
import ./geometry { Point, distance }
import ./gesture { Grip }
import ./moves { Move, Piece }
import ./screen { Pixel }

// A mouse that wanders no farther than this on the board has clicked, and moves nothing.
const click_slack_units = 14.0

// The same for a tap, but on the screen, since a finger wobbles as much on a board of any size.
const tap_slack_pixels = 8.0

// The longest pause between the two taps of a double tap.
const double_tap_ms = 400.0

// A finger and a pen both count as a touch.
pub data Pointer { id: Int, is_touch: Bool, point: Point, pixel: Pixel, time_ms: F64 }

fn is_wobble(from: Pointer, to: Pointer) -> Bool {
  if not from.is_touch { return distance(from.point, to.point) <= click_slack_units }

  // A browser's fractions of a pixel aren't exact, so a step of just 8 can come as 8.00001.
  from.pixel.distance_to(to.pixel).round_to(2) <= tap_slack_pixels
}

data Hold { grip: Grip, pivot: Point }

// A press is watched until it's lifted, even if it holds nothing, since it may still become a drag
// and so be no half of a double click.
data Press {
  start: Pointer,
  // This is none if it missed the pieces, came while another press held one, or was given up.
  hold: Hold?,
  // Whether it will make a pair with the press before it, if it stays still.
  is_second: Bool = false,
  // Where it has got to, once it has gone too far for a click or a tap.
  dragged_to: Point? = none,
  lifted_ms: F64? = none,
}

fn Press.is_down(self, pointer_id: Int) -> Bool { @start.id == pointer_id and @lifted_ms is none }

fn Press.is_holding(self) -> Bool { @hold is not none and @lifted_ms is none }

fn Press.is_click(self) -> Bool { not @start.is_touch and @dragged_to is none }

// A tap counts only on a piece's body, and only once it's lifted.
fn Press.tapped(self) -> Piece? {
  if not @start.is_touch or @dragged_to is not none or @lifted_ms is none { return none }
  if @hold?.grip is some(:body(piece)) { piece } else { none }
}

// Whether this was the first tap of a double tap that `next` could finish. A third tap begins a new
// pair.
fn Press.is_tap_before(self, next: Press) -> Bool {
  piece = @tapped() else return false
  lifted_ms = @lifted_ms else return false
  not @is_second
    and next.hold?.grip == Grip.body(piece)
    and next.start.time_ms - lifted_ms <= double_tap_ms
}

fn Press.move(self) -> Move? {
  (from, to, hold) = (@start.point, try @dragged_to, try @hold)
  match hold.grip {
    :body(_) => Move.slide(to.x - from.x, to.y - from.y)
    :ring(_) => Move.turn(bearing.between(hold.pivot, to) - bearing.between(hold.pivot, from))
  }
}

// The latest press comes last. Before it is any that was still holding a piece when it began.
pub type Presses { recent: List<Press> = [] }

pub fn Presses.new() -> Presses { Presses {} }

fn Presses.holder(self) -> Press? { @recent.first_where(press => press.is_holding()) }

pub fn Presses.is_down(self, pointer_id: Int) -> Bool {
  @recent.any(press => press.is_down(pointer_id))
}

pub fn Presses.held(self) -> Grip? { @holder()?.hold?.grip }

pub fn Presses.is_held_by(self, pointer_id: Int) -> Bool { @holder()?.start.id == pointer_id }

// A drag is one move, which is only played when it's let go. Until then the page shows a preview.
pub fn Presses.drag(self) -> (Piece, Move)? {
  (piece, press) = ((try @held()).piece(), try @holder())
  (piece, try press.move())
}

// A second finger takes nothing for as long as the first is holding something.
pub fn Presses.press(edit self, pointer: Pointer, under: Grip?, board: Board) {
  grip = if @held() is none { under } else { none }
  hold = grip.map(it => Hold { grip: it, pivot: it.piece().center(board) })
  var next = Press { start: pointer, hold }

  // Two clicks are paired wherever and whenever they come, since the browser judges that.
  next.is_second = if pointer.is_touch {
    @recent.any(press => press.is_tap_before(next))
  } else {
    @recent.last() is some(press) and press.is_click()
  }

  @recent.retain(press => press.is_holding())
  @recent.push(next)
}

pub fn Presses.follow(edit self, pointer: Pointer) {
  for edit press in @recent {
    if not press.is_down(pointer.id) { continue }
    if press.dragged_to is not none or not is_wobble(press.start, pointer) {
      press.dragged_to = pointer.point
    }
  }
}

// Gives the move to play, which is a drag's slide or turn, or a double tap's flip.
pub fn Presses.release(edit self, pointer: Pointer) -> (Piece, Move)? {
  edit press = @recent[try @recent.find_where(it => it.is_down(pointer.id))]
  press.lifted_ms = pointer.time_ms
  if press.is_second and press.tapped() is some(piece) { return (piece, Move.flip) }
  ((try press.hold).grip.piece(), try press.move())
}

// A browser may report a double click for any two quick presses, even taps or drags.
pub fn Presses.could_be_double_click(self) -> Bool {
  @recent.last() is some(press) and press.is_second and press.is_click()
}

// Lets go of the piece that's held, with no move.
pub fn Presses.give_up(edit self) {
  for edit press in @recent {
    if press.is_holding() { press.hold = none }
  }
}

// For another game, in which nothing is held, and no earlier tap can be half of a pair.
pub fn Presses.forget_pieces(edit self) {
  for edit press in @recent { press.hold = none }
}
