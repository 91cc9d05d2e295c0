// What a press on the board takes hold of.
import ./board { Board }
import ./clusters { Cluster }
import ./geometry { Point, Segment, distance }
import ./moves { Piece }

// A piece is slid by its body, and turned by the ring that's drawn round it once it's selected.
pub type Grip = body(Piece) | ring(Piece)

pub fn Grip.piece(self) -> Piece {
  match self {
    :body(piece) | :ring(piece) => piece
  }
}

pub const halo_width = 60.0
const ring_gap = 50.0
const ring_half_width = 25.0

// A finger that misses the ring by this much still gets it, unless it lands on a panel.
const ring_reach = 90.0

pub fn ring_radius(piece: Piece, board: Board) -> F64 {
  center = piece.center(board)
  var radius = 0.0
  for i, panel in board.panels {
    if piece.holds(i) {
      radius = max(radius, distance(center, panel.pose.center()) + F64(panel.radius))
    }
  }

  radius + ring_gap
}

// Whatever is drawn on top comes first, and then whatever is nearly hit.
pub fn grip_at(point: Point, board: Board, hanging: [Cluster], selected: Piece?) -> Grip? {
  if ring_within(ring_half_width, point, board, selected) is some(grip) { return grip }
  if panel_under(point, board, selected) is some(panel) { return :body(:panel(panel)) }
  if ring_within(ring_reach, point, board, selected) is some(grip) { return grip }
  for cluster in hanging {
    if cluster.members.any(member => is_near(point, board, member, halo_width)) {
      return :body(:cluster(cluster))
    }
  }

  nearby = try board.numbers().first_where(panel => is_near(point, board, panel, 0.0))
  :body(:panel(nearby))
}

// The panels from the bottom one to the top one. Those that are selected are lifted.
pub fn stacking(board: Board, selected: Piece?) -> List<Size> {
  board.numbers().sorted_by(panel => selected is some(piece) and piece.holds(panel))
}

fn panel_under(point: Point, board: Board, selected: Piece?) -> Size? {
  dot = Segment { from: point, to: point }
  stacking(board, selected).last_where(panel => board.panels[panel].touches(dot))
}

fn is_near(point: Point, board: Board, panel: Size, slack: F64) -> Bool {
  distance(point, board.panels[panel].pose.center()) <= F64(board.panels[panel].radius) + slack
}

fn ring_within(reach: F64, point: Point, board: Board, selected: Piece?) -> Grip? {
  piece = try selected
  beyond = distance(point, piece.center(board)) - ring_radius(piece, board)
  if -ring_half_width <= beyond <= reach { :ring(piece) } else { none }
}
