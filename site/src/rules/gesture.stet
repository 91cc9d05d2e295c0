// What a press on the board takes hold of, and what dragging it means.
import ./bearing
import ./board { Board }
import ./clusters { Cluster }
import ./geometry { Point, Segment, distance }
import ./moves { Move, Piece }
import ./screen { Pixel }

// A piece is slid by its body, and turned by the ring that's drawn round it once it's selected.
pub type Grip = body(Piece) | ring(Piece)

pub fn Grip.piece(self) -> Piece {
  match self {
    :body(piece) | :ring(piece) => piece
  }
}

pub const halo_width = 60.0
const ring_gap = 50.0
const ring_half_width = 25.0

// A finger that misses the ring by this much still gets it, unless it lands on a panel.
const ring_reach = 90.0

// A mouse that wanders no farther than this on the board has clicked, and moves nothing.
const click_slack_units = 14.0

// The same for a tap, but on the screen, since a finger wobbles as much on a board of any size.
const tap_slack_pixels = 8.0

// The longest pause between the two taps of a double tap.
const double_tap_ms = 400.0

pub fn ring_radius(piece: Piece, board: Board) -> F64 {
  center = piece.center(board)
  var radius = 0.0
  for i, panel in board.panels {
    if piece.holds(i) {
      radius = max(radius, distance(center, panel.pose.center()) + F64(panel.radius))
    }
  }

  radius + ring_gap
}

// Whatever is drawn on top comes first, and then whatever is nearly hit.
pub fn grip_at(point: Point, board: Board, hanging: [Cluster], selected: Piece?) -> Grip? {
  if ring_within(ring_half_width, point, board, selected) is some(grip) { return grip }
  if panel_under(point, board, selected) is some(panel) { return :body(:panel(panel)) }
  if ring_within(ring_reach, point, board, selected) is some(grip) { return grip }
  for cluster in hanging {
    if cluster.members.any(member => is_near(point, board, member, halo_width)) {
      return :body(:cluster(cluster))
    }
  }

  nearby = try board.numbers().first_where(panel => is_near(point, board, panel, 0.0))
  :body(:panel(nearby))
}

// The panels from the bottom one to the top one. Those that are selected are lifted.
pub fn stacking(board: Board, selected: Piece?) -> List<Size> {
  board.numbers().sorted_by(panel => selected is some(piece) and piece.holds(panel))
}

fn panel_under(point: Point, board: Board, selected: Piece?) -> Size? {
  dot = Segment { from: point, to: point }
  stacking(board, selected).last_where(panel => board.panels[panel].touches(dot))
}

fn is_near(point: Point, board: Board, panel: Size, slack: F64) -> Bool {
  distance(point, board.panels[panel].pose.center()) <= F64(board.panels[panel].radius) + slack
}

fn ring_within(reach: F64, point: Point, board: Board, selected: Piece?) -> Grip? {
  piece = try selected
  beyond = distance(point, piece.center(board)) - ring_radius(piece, board)
  if -ring_half_width <= beyond <= reach { :ring(piece) } else { none }
}

// A finger and a pen both count as a touch. `point` is on the board, and `pixel` is on the screen.
pub data Pointer { id: Int, is_touch: Bool, point: Point, pixel: Pixel, time_ms: F64 }

// A tap that could be the first half of a double tap.
pub type Tap { piece: Piece, ended_ms: F64 }

// A drag is one move, which is only played when it's let go. Until then the page shows a preview.
pub type Drag {
  pub readonly start: Pointer,
  pub readonly grip: Grip,
  pivot: Point,
  tap_before: Tap?,
  pub readonly move: Move? = none,
}

pub fn Drag.new(
  start: Pointer,
  take grip: Grip,
  board: Board,
  take tap_before: Tap? = none,
) -> Drag {
  Drag { start, pivot: grip.piece().center(board), grip, tap_before }
}

pub fn Drag.follow(edit self, pointer: Pointer) {
  if @move is none and is_wobble(@start, pointer) { return }
  (from, to) = (@start.point, pointer.point)
  @move = match @grip {
    :body(_) => Move.slide(to.x - from.x, to.y - from.y)
    :ring(_) => Move.turn(bearing.between(@pivot, to) - bearing.between(@pivot, from))
  }
}

fn is_wobble(from: Pointer, to: Pointer) -> Bool {
  if not from.is_touch { return distance(from.point, to.point) <= click_slack_units }

  // A browser's fractions of a pixel aren't exact, so a step of just 8 can come as 8.00001.
  from.pixel.distance_to(to.pixel).round_to(2) <= tap_slack_pixels
}

// What a press comes to when it's let go.
pub type Outcome = moved(Move) | tapped(Tap) | double_tapped | nothing

pub fn Drag.outcome(self, ended_ms: F64) -> Outcome {
  if @move is some(move) { return :moved(move) }
  if not @start.is_touch { return :nothing }
  :body(piece) = @grip else return :nothing
  is_second = @tap_before is some(first)
    and first.piece == piece
    and @start.time_ms - first.ended_ms <= double_tap_ms
  if is_second { :double_tapped } else { :tapped(Tap { piece, ended_ms }) }
}

// A browser may report a double click for any two quick presses, even taps or drags. So this counts
// the mouse's presses that have stayed still. It watches each until it's let go, unlike a Drag,
// since a press may have been given up, or have taken hold of nothing.
pub type Clicks { held: Pointer? = none, in_a_row: Size = 0 }

pub fn Clicks.new() -> Clicks { Clicks {} }

pub fn Clicks.press(edit self, pointer: Pointer) {
  @held = pointer
  @in_a_row = if pointer.is_touch { 0 } else { @in_a_row + 1 }
}

pub fn Clicks.follow(edit self, pointer: Pointer) {
  if @held is some(start) and start.id == pointer.id and not is_wobble(start, pointer) {
    @in_a_row = 0
  }
}

pub fn Clicks.release(edit self, pointer: Pointer) {
  if @held?.id == pointer.id { @held = none }
}

pub fn Clicks.could_be_double(self) -> Bool { @in_a_row >= 2 }
