// A jack panel is a regular polygon with one socket in the middle of each side. A socket is known
// by the number of its side, so no move can change which sockets are next to each other.
part proofs/corners

import json { Json }
import ./bearing { Bearing, Radius }
import ./geometry { Fraction, Point, Segment, distance, midpoint, winding }

pub const board_size = 2000

// A center stays this far inside the board, which keeps the largest panel wholly on it.
pub const margin = 200

const elbow_room = 90

pub type Place = Int where margin <= it <= board_size - margin
pub type SideCount = Int where 3 <= it <= 8
pub type Side = Int where 0 <= it < 8

// All that a player can change about a panel. `turn` is the direction of its first corner.
pub data Pose { x: Place, y: Place, turn: Bearing = 0, is_flipped: Bool = false }
Pose is Json

pub fn Pose.center(self) -> Point { Point { x: @x, y: @y } }

// Stops at the edge of the board.
pub fn Pose.moved_to(self, x: Int, y: Int) -> Pose {
  Pose { ..self, x: x.clamp(margin, board_size - margin), y: y.clamp(margin, board_size - margin) }
}

pub fn Pose.turned(self, degrees: Int) -> Pose {
  Pose { ..self, turn: bearing.wrap(@turn + bearing.wrap(degrees)) }
}

// Turns over from left to right, like a page.
pub fn Pose.flipped(self) -> Pose {
  Pose { ..self, turn: bearing.wrap(180 - @turn), is_flipped: not @is_flipped }
}

pub data Panel { sides: SideCount, radius: Radius, pose: Pose }

// Side n runs from corner n to corner n + 1, and the last corner is the first one again.
pub fn Panel.corner(self, number: Int) -> Point {
  step = bearing.step(@radius, @direction_of(number))
  Point { x: @pose.x + step.x, y: @pose.y + step.y }
}

fn Panel.direction_of(self, corner: Int) -> Bearing {
  around = 360 * corner / @sides
  bearing.wrap(if @pose.is_flipped { @pose.turn - around } else { @pose.turn + around })
}

pub fn Panel.edge(self, side: Int) -> Segment {
  Segment { from: @corner(side), to: @corner(side + 1) }
}

pub fn Panel.edges(self) -> List<Segment> {
  claim never panics

  List.filled_by(@sides, side => @edge(side))
}

pub fn Panel.socket(self, side: Side) -> Point {
  claim never panics

  midpoint(@corner(side), @corner(side + 1))
}

// Whether two panels overlap, or leave too little room between them to see their cords.
pub fn Panel.is_close_to(self, other: Panel) -> Bool { @crowding(other) > 0.0 }

// How much farther apart two panels would have to be, to stop being close.
pub fn Panel.crowding(self, other: Panel) -> F64 {
  max(0.0, F64(@radius + other.radius + elbow_room) - distance(@pose.center(), other.pose.center()))
}

// Whether the point that's this part of the way along the line is on the panel, or on its rim.
pub spec fn Panel.is_under(self, line: Segment, part: Fraction) -> Bool {
  geometry.is_covered_at(line, part, @edges(), @pose.is_flipped)
}

pub fn Panel.touches(self, line: Segment) -> Bool {
  claim result == any part: Fraction { @is_under(line, part) } by {
    is_convex(self)
    geometry.touching_is_exact(line, @edges(), @pose.is_flipped)
  }

  line.touches(@edges())
}

// Whether two panels have any point in common, counting their rims.
pub fn Panel.overlaps(self, other: Panel) -> Bool {
  @edges().any(edge => other.touches(edge)) or @touches(other.edge(0))
}

// Whether a straight cord from this side's socket to `target` leaves the panel at once. Otherwise
// it runs back over the panel, or along its edge.
pub fn Panel.faces(self, side: Side, target: Point) -> Bool {
  spec cord = Segment { from: @socket(side), to: target }
  claim if side < @sides {
    result == not any part: Fraction { part.s != 0 and @is_under(cord, part) }
  } by {
    is_convex(self)

    // Rounding never puts a socket off its edge.
    socket_is_halfway(self, side)
    geometry.leaving_is_exact(cord, @edges(), @pose.is_flipped, side)
  }

  edge = @edge(side)
  lean = winding(edge.from, edge.to, target)
  if @pose.is_flipped { lean > 0 } else { lean < 0 }
}

// Wherever a panel is, and however it's turned, its sockets run clockwise by their numbers on its
// front, and anticlockwise on its back. So only a flip changes their order.
pub proof fn sockets_run_in_order(panel: Panel, a: Side, b: Side, c: Side) {
  require a < b < c < panel.sides

  spec order = winding(panel.socket(a), panel.socket(b), panel.socket(c))
  claim if panel.pose.is_flipped { order < 0 } else { order > 0 }

  sockets_follow_corners(panel, a, b, c)
}

// A flip puts each socket at its exact mirror image.
pub proof fn flip_mirrors_socket(panel: Panel, side: Side) {
  spec before = panel.socket(side)
  spec after = Panel { ..panel, pose: panel.pose.flipped() }.socket(side)
  claim after.x - panel.pose.x == panel.pose.x - before.x and after.y == before.y

  flip_mirrors_corner(panel, side)
  flip_mirrors_corner(panel, side + 1)
}

proof fn flip_mirrors_corner(panel: Panel, number: Int) {
  require 0 <= number <= 8

  spec flipped = Panel { ..panel, pose: panel.pose.flipped() }
  claim flipped.corner(number).x - panel.pose.x == panel.pose.x - panel.corner(number).x
  claim flipped.corner(number).y == panel.corner(number).y

  bearing.mirrored_step(panel.radius, panel.direction_of(number), flipped.direction_of(number))
}

// Any three sockets that ran clockwise run anticlockwise after a flip, and the other way about.
pub proof fn flip_reverses_order(panel: Panel, a: Side, b: Side, c: Side) {
  spec flipped = Panel { ..panel, pose: panel.pose.flipped() }
  claim winding(flipped.socket(a), flipped.socket(b), flipped.socket(c))
    == -winding(panel.socket(a), panel.socket(b), panel.socket(c))

  flip_mirrors_socket(panel, a)
  flip_mirrors_socket(panel, b)
  flip_mirrors_socket(panel, c)
}

pub proof fn second_flip_undoes_first(pose: Pose) { claim pose.flipped().flipped() == pose }
