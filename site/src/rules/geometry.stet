// Plane geometry on whole numbers, so that whether two things touch never depends on rounding.
// As in SVG, y grows downward.
part proofs/polygons
part proofs/segments

// This is far more room than a board needs, and little enough that no product overflows.
const farthest = 100_000
pub type Coordinate = Int where -farthest <= it <= farthest

pub data Point { x: Coordinate, y: Coordinate }
pub data Segment { from: Point, to: Point }

pub fn Point.nearest(x: F64, y: F64) -> Point {
  Point {
    x: x.round().to_int_clamped(-farthest, farthest),
    y: y.round().to_int_clamped(-farthest, farthest),
  }
}

// Positive if a, b and c run clockwise on the screen, negative if they run anticlockwise, and zero
// if they're in line.
pub fn winding(a: Point, b: Point, c: Point) -> Int {
  (b.x - a.x) * (c.y - a.y) - (b.y - a.y) * (c.x - a.x)
}

pub fn midpoint(a: Point, b: Point) -> Point {
  Point { x: (a.x + b.x).floor_div(2), y: (a.y + b.y).floor_div(2) }
}

pub spec fn is_halfway(point: Point, line: Segment) -> Bool {
  2 * point.x == line.from.x + line.to.x and 2 * point.y == line.from.y + line.to.y
}

pub fn distance(a: Point, b: Point) -> F64 { F64(b.x - a.x).hypot(F64(b.y - a.y)) }

// The point (x / scale, y / scale). Claims use it for the points between the whole numbers.
pub spec data ExactPoint { x: Int, y: Int, scale: Int }

// The point that's s/n of the way along.
pub spec fn Segment.at(self, s: Int, n: Int) -> ExactPoint {
  ExactPoint { x: @from.x * (n - s) + @to.x * s, y: @from.y * (n - s) + @to.y * s, scale: n }
}

// How far to go along each of two segments, as the fractions s/n and t/n.
spec data Ways { s: Int, t: Int, n: Int }

spec fn lead_to_same_point(a: Segment, b: Segment, ways: Ways) -> Bool {
  opaque
  ways.n > 0
    and 0 <= ways.s <= ways.n
    and 0 <= ways.t <= ways.n
    and a.at(ways.s, ways.n) == b.at(ways.t, ways.n)
}

// What it means for two segments to touch, with nothing of how `meets` works it out.
pub spec fn share_a_point(a: Segment, b: Segment) -> Bool {
  opaque
  any ways: Ways { lead_to_same_point(a, b, ways) }
}

// Whether two segments have any point in common. An end that only touches counts.
pub fn Segment.meets(self, other: Segment) -> Bool {
  claim result == share_a_point(self, other) by { meeting_is_exact(self, other) }

  @passes_crossing_test(other)
}

fn Segment.passes_crossing_test(self, other: Segment) -> Bool {
  spans_overlap(@from.x, @to.x, other.from.x, other.to.x)
    and spans_overlap(@from.y, @to.y, other.from.y, other.to.y)
    and @reaches_line_of(other)
    and other.reaches_line_of(self)
}

fn spans_overlap(a: Int, b: Int, c: Int, d: Int) -> Bool {
  min(a, b) <= max(c, d) and min(c, d) <= max(a, b)
}

fn Segment.reaches_line_of(self, other: Segment) -> Bool {
  start = winding(other.from, other.to, @from)
  end = winding(other.from, other.to, @to)
  min(start, end) <= 0 <= max(start, end)
}

// Positive on the inner side of a polygon's edge, zero on its line, and negative beyond it. The
// edges run clockwise, unless `is_backward`.
pub spec fn depth(edge: Segment, is_backward: Bool, point: ExactPoint) -> Int {
  opaque
  right = (edge.to.x - edge.from.x) * (point.y - edge.from.y * point.scale)
    - (edge.to.y - edge.from.y) * (point.x - edge.from.x * point.scale)
  if is_backward { -right } else { right }
}

pub spec fn Point.exact(self) -> ExactPoint { ExactPoint { x: @x, y: @y, scale: 1 } }

pub spec fn following(position: Int, size: Int) -> Int {
  if position + 1 == size { 0 } else { position + 1 }
}

// The edges join up, and each corner is on the inner side of every edge but its own two.
pub spec fn is_convex(edges: [Segment], is_backward: Bool) -> Bool {
  opaque
  edges.size >= 3
    and (every i in 0..edges.size { edges[i].to == edges[following(i, edges.size)].from })
    and every i in 0..edges.size {
      every j in 0..edges.size {
        j == i
          or j == following(i, edges.size)
          or depth(edges[i], is_backward, edges[j].from.exact()) > 0
      }
    }
}

// A convex polygon, with its rim, is all the points that are beyond none of its edges.
pub spec fn covers(edges: [Segment], is_backward: Bool, point: ExactPoint) -> Bool {
  every edge in edges { depth(edge, is_backward, point) >= 0 }
}

pub spec data Fraction { s: Int, n: Int }

pub spec fn is_covered_at(
  line: Segment,
  part: Fraction,
  edges: [Segment],
  is_backward: Bool,
) -> Bool {
  opaque
  part.n > 0 and 0 <= part.s <= part.n and covers(edges, is_backward, line.at(part.s, part.n))
}

// Whether the segment has any point in or on the convex polygon that has these edges.
pub fn Segment.touches(self, edges: [Segment]) -> Bool {
  edges.any(edge => @meets(edge)) or is_inside(@from, edges)
}

// The edges may run either way round, since a flipped panel's run backward.
fn is_inside(point: Point, edges: [Segment]) -> Bool {
  edges.all(edge => winding(edge.from, edge.to, point) > 0)
    or edges.all(edge => winding(edge.from, edge.to, point) < 0)
}
