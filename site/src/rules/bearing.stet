// Directions in whole degrees, clockwise from the right. They all come from one quarter of a
// circle, so a direction and its mirror image round in exactly the same way.
import ./geometry { Point }

pub type Bearing = Int where 0 <= it < 360
pub type Radius = Int where 100 <= it <= 200

pub const cosine_scale = 10_000
type Cosine = Int where 0 <= it <= cosine_scale

const cosines: List<Cosine> = List.filled_by(
  90,
  degrees => (F64(degrees).to_radians().cos() * F64(cosine_scale)).round()
    .to_int_clamped(0, cosine_scale),
)

pub fn wrap(degrees: Int) -> Bearing { degrees.floor_mod(360) }

// The direction from one point to another, to the nearest degree.
pub fn between(from: Point, to: Point) -> Bearing {
  radians = F64(to.y - from.y).atan2(F64(to.x - from.x))
  wrap(radians.to_degrees().round().to_int_clamped(-180, 180))
}

// The smaller angle between two directions.
pub fn gap(a: Bearing, b: Bearing) -> Int { min(wrap(a - b), wrap(b - a)) }

// Turns a point clockwise about the origin, and rounds it.
pub fn rotate(point: Point, degrees: Int) -> Point {
  // Proofs can't follow a sine, so the cases that a lone panel's moves rely on don't use one.
  if degrees == 0 or point == Point { x: 0, y: 0 } { return point }
  (x, y, radians) = (F64(point.x), F64(point.y), F64(degrees).to_radians())
  Point.nearest(x * radians.cos() - y * radians.sin(), x * radians.sin() + y * radians.cos())
}

// The step of about this length in this direction. Both of its parts are even, so the point halfway
// between two such steps is exact.
pub fn step(length: Radius, direction: Bearing) -> Point {
  Point { x: across(length, direction), y: across(length, wrap(direction - 90)) }
}

fn across(length: Radius, direction: Bearing) -> Int {
  from_right = min(direction, 360 - direction)
  if from_right == 90 { return 0 }
  if from_right < 90 { leg(length, from_right) } else { -leg(length, 180 - from_right) }
}

fn leg(length: Radius, degrees: Int) -> Int {
  2 * ((length * cosines[degrees] + cosine_scale) / (2 * cosine_scale))
}

// The step of length `cosine_scale`, which every other step is a rounded part of.
pub fn long_step(direction: Bearing) -> Point {
  Point { x: cosine(direction), y: cosine(wrap(direction - 90)) }
}

fn cosine(direction: Bearing) -> Int {
  from_right = min(direction, 360 - direction)
  if from_right == 90 { return 0 }
  if from_right < 90 { cosines[from_right] } else { -cosines[180 - from_right] }
}

// Rounding moves a step by no more than one, across or down.
pub spec fn is_rounded_from(rounded: Int, length: Int, long: Int) -> Bool {
  long.abs() <= cosine_scale and (rounded * cosine_scale - length * long).abs() <= cosine_scale
}

pub proof fn step_is_near(length: Radius, direction: Bearing) {
  claim is_rounded_from(step(length, direction).x, length, long_step(direction).x)
  claim is_rounded_from(step(length, direction).y, length, long_step(direction).y)
}

pub proof fn mirrored_step(length: Radius, direction: Bearing, mirrored: Bearing) {
  require mirrored == (180 - direction).floor_mod(360)
  claim step(length, mirrored).x == -step(length, direction).x
  claim step(length, mirrored).y == step(length, direction).y
}

expect step(100, 0) == Point { x: 100, y: 0 }
expect step(100, 120) == Point { x: -50, y: 86 }
expect step(100, 270) == Point { x: 0, y: -100 }
expect between(Point { x: 5, y: 5 }, Point { x: 0, y: 0 }) == 225
expect rotate(Point { x: 30, y: 10 }, 90) == Point { x: -10, y: 30 }
expect gap(350, 20) == 30 and gap(20, 350) == 30
