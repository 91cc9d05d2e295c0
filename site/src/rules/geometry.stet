// Plane geometry on whole numbers, so that whether two things touch never depends on rounding.
// As in SVG, y grows downward.

// This is far more room than a board needs, and little enough that no product overflows.
const farthest = 100_000
pub type Coordinate = Int where -farthest <= it <= farthest

pub data Point { x: Coordinate, y: Coordinate }
pub data Segment { from: Point, to: Point }

pub fn Point.nearest(x: F64, y: F64) -> Point {
  Point {
    x: x.round().to_int_clamped(-farthest, farthest),
    y: y.round().to_int_clamped(-farthest, farthest),
  }
}

// Positive if a, b and c run clockwise on the screen, negative if they run anticlockwise, and zero
// if they're in line.
pub fn winding(a: Point, b: Point, c: Point) -> Int {
  (b.x - a.x) * (c.y - a.y) - (b.y - a.y) * (c.x - a.x)
}

pub fn midpoint(a: Point, b: Point) -> Point {
  Point { x: (a.x + b.x).floor_div(2), y: (a.y + b.y).floor_div(2) }
}

pub fn distance(a: Point, b: Point) -> F64 { F64(b.x - a.x).hypot(F64(b.y - a.y)) }

// Whether two segments have any point in common. An end that only touches counts.
pub fn Segment.meets(self, other: Segment) -> Bool {
  spans_overlap(@from.x, @to.x, other.from.x, other.to.x)
    and spans_overlap(@from.y, @to.y, other.from.y, other.to.y)
    and @reaches_line_of(other)
    and other.reaches_line_of(self)
}

fn spans_overlap(a: Int, b: Int, c: Int, d: Int) -> Bool {
  min(a, b) <= max(c, d) and min(c, d) <= max(a, b)
}

fn Segment.reaches_line_of(self, other: Segment) -> Bool {
  start = winding(other.from, other.to, @from)
  end = winding(other.from, other.to, @to)
  min(start, end) <= 0 <= max(start, end)
}

// Whether the segment has any point in or on the convex polygon that has these edges.
pub fn Segment.touches(self, edges: [Segment]) -> Bool {
  edges.any(edge => @meets(edge)) or is_inside(@from, edges)
}

// The edges may run either way round, since a flipped panel's run backward.
fn is_inside(point: Point, edges: [Segment]) -> Bool {
  edges.all(edge => winding(edge.from, edge.to, point) > 0)
    or edges.all(edge => winding(edge.from, edge.to, point) < 0)
}

// No crossing is ever missed. If going s/n of the way along one segment and t/n of the way along
// another brings you to the same point, then `meets` says that they meet.
pub proof fn shared_point_is_found(a: Segment, b: Segment, s: Int, t: Int, n: Int) {
  require n > 0 and 0 <= s <= n and 0 <= t <= n
  require a.from.x * (n - s) + a.to.x * s == b.from.x * (n - t) + b.to.x * t
  require a.from.y * (n - s) + a.to.y * s == b.from.y * (n - t) + b.to.y * t
  claim a.meets(b)

  ends_straddle(a, b, s, t, n)
  ends_straddle(b, a, t, s, n)
}

// The shared point is on b's line, and its winding is a blend of the windings of a's two ends.
proof fn ends_straddle(a: Segment, b: Segment, s: Int, t: Int, n: Int) {
  require n > 0 and 0 <= s <= n
  require a.from.x * (n - s) + a.to.x * s == b.from.x * (n - t) + b.to.x * t
  require a.from.y * (n - s) + a.to.y * s == b.from.y * (n - t) + b.to.y * t
  claim a.reaches_line_of(b)

  start = winding(b.from, b.to, a.from)
  end = winding(b.from, b.to, a.to)

  // This is n times the winding of the shared point.
  prove start * (n - s) + end * s == 0
  blend_is_between(start, end, s, n)
}

proof fn blend_is_between(start: Int, end: Int, s: Int, n: Int) {
  require n > 0 and 0 <= s <= n and start * (n - s) + end * s == 0
  claim min(start, end) <= 0 <= max(start, end)
}
