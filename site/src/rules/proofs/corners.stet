// Why a panel is convex, at every size and angle, even though its corners are rounded.
part of panel

// The three neighboring corners of an octagon make the thinnest triangle, whose winding is 0.414
// times the square of its radius.
const least_winding = 4 * bearing.cosine_scale * bearing.cosine_scale / 10

// A proof can't follow the table of cosines, so the build tries every case, and keeps the verdict.
type Survey { has_passed: Bool }
  claim if @has_passed {
    every sides in 3..=8 {
      every turn in 0..360 { has_spread_corners(sides, turn) }
    }
  }

const survey = try_every_turn()

fn try_every_turn() -> Survey {
  for sides in 3..=8 {
    for turn in 0..360 {
      if not has_spread_corners(sides, turn) { return Survey { has_passed: false } }
    }
  }

  Survey { has_passed: true }
}

fn has_spread_corners(sides: SideCount, turn: Bearing) -> Bool {
  every c in 0..sides {
    every b in 0..c {
      every a in 0..b { is_spread(sides, turn, a, b, c) }
    }
  }
}

fn is_spread(sides: SideCount, turn: Bearing, a: Side, b: Side, c: Side) -> Bool {
  winding(spoke(sides, turn, a), spoke(sides, turn, b), spoke(sides, turn, c)) >= least_winding
}

fn spoke(sides: SideCount, turn: Bearing, corner: Side) -> Point {
  bearing.long_step(bearing.wrap(turn + 360 * corner / sides))
}

proof fn front_corners_run_clockwise(panel: Panel, a: Side, b: Side, c: Side) {
  require a < b < c < panel.sides and not panel.pose.is_flipped
  claim winding(panel.corner(a), panel.corner(b), panel.corner(c)) > 0

  (sides, turn) = (panel.sides, panel.pose.turn)
  prove survey.has_passed
  prove has_spread_corners(sides, turn)
  prove is_spread(sides, turn, a, b, c)
  corner_is_near_spoke(panel, a)
  corner_is_near_spoke(panel, b)
  corner_is_near_spoke(panel, c)
  rounding_keeps_order(
    panel.pose.center(),
    panel.radius,
    (panel.corner(a), panel.corner(b), panel.corner(c)),
    (spoke(sides, turn, a), spoke(sides, turn, b), spoke(sides, turn, c)),
  )
}

spec fn is_along(corner: Point, center: Point, radius: Int, long: Point) -> Bool {
  bearing.is_rounded_from(corner.x - center.x, radius, long.x)
    and bearing.is_rounded_from(corner.y - center.y, radius, long.y)
}

proof fn corner_is_near_spoke(panel: Panel, number: Side) {
  require not panel.pose.is_flipped
  claim is_along(
    panel.corner(number),
    panel.pose.center(),
    panel.radius,
    spoke(panel.sides, panel.pose.turn, number),
  )

  // A corner is one rounded step from the center.
  bearing.step_is_near(panel.radius, panel.direction_of(number))
}

proof fn rounding_keeps_order(
  center: Point,
  radius: Radius,
  corners: (Point, Point, Point),
  spokes: (Point, Point, Point),
) {
  require is_along(corners.0, center, radius, spokes.0)
  require is_along(corners.1, center, radius, spokes.1)
  require is_along(corners.2, center, radius, spokes.2)
  require winding(spokes.0, spokes.1, spokes.2) >= least_winding
  claim winding(corners.0, corners.1, corners.2) > 0

  (a, b, c) = corners
  (u, v, w) = spokes
  product_is_near(b.x - a.x, c.y - a.y, radius, v.x - u.x, w.y - u.y)
  product_is_near(b.y - a.y, c.x - a.x, radius, v.y - u.y, w.x - u.x)
  mul_monotonic(least_winding, winding(u, v, w), radius * radius)
}

// Each factor is the difference of two rounded numbers, so it's off by no more than two.
proof fn product_is_near(p: Int, q: Int, radius: Radius, long_p: Int, long_q: Int) {
  spec scale = bearing.cosine_scale

  require long_p.abs() <= 2 * scale and (p * scale - radius * long_p).abs() <= 2 * scale
  require long_q.abs() <= 2 * scale and (q * scale - radius * long_q).abs() <= 2 * scale

  claim (p * q * scale * scale - radius * radius * long_p * long_q).abs()
    <= (8 * radius + 4) * scale * scale

  (error_p, error_q) = (p * scale - radius * long_p, q * scale - radius * long_q)
  product_is_small(long_p, error_q)
  product_is_small(long_q, error_p)
  product_is_small(error_p, error_q)
}

proof fn product_is_small(p: Int, q: Int) {
  spec most = 2 * bearing.cosine_scale

  require -most <= p <= most and -most <= q <= most

  claim -most * most <= p * q <= most * most
}

spec fn seen_from_front(panel: Panel, a: Point, b: Point, c: Point) -> Int {
  opaque
  if panel.pose.is_flipped { -winding(a, b, c) } else { winding(a, b, c) }
}

spec fn front_winding(panel: Panel, a: Int, b: Int, c: Int) -> Int {
  require 0 <= a <= 8 and 0 <= b <= 8 and 0 <= c <= 8

  seen_from_front(panel, panel.corner(a), panel.corner(b), panel.corner(c))
}

proof fn corners_run_in_order(panel: Panel, a: Side, b: Side, c: Side) {
  require a < b < c < panel.sides
  claim front_winding(panel, a, b, c) > 0

  if panel.pose.is_flipped {
    front_corners_run_clockwise(Panel { ..panel, pose: panel.pose.flipped() }, a, b, c)
    flip_reverses_corners(panel, a, b, c)
  } else {
    front_corners_run_clockwise(panel, a, b, c)
  }
}

proof fn flip_reverses_corners(panel: Panel, a: Side, b: Side, c: Side) {
  spec flipped = Panel { ..panel, pose: panel.pose.flipped() }
  claim winding(flipped.corner(a), flipped.corner(b), flipped.corner(c))
    == -winding(panel.corner(a), panel.corner(b), panel.corner(c))

  flip_mirrors_corner(panel, a)
  flip_mirrors_corner(panel, b)
  flip_mirrors_corner(panel, c)
}

proof fn last_corner_is_first(panel: Panel) { claim panel.corner(panel.sides) == panel.corner(0) }

// The same, when two of the corners may be the same one, or the last may be the first again.
proof fn corners_never_turn_back(panel: Panel, a: Int, b: Int, c: Int) {
  require 0 <= a <= b <= c <= panel.sides
  claim front_winding(panel, a, b, c) >= 0
  claim if a < b < c < a + panel.sides { front_winding(panel, a, b, c) > 0 }

  last_corner_is_first(panel)
  if a < b < c < panel.sides { corners_run_in_order(panel, a, b, c) }
  if 0 < a < b < c and c == panel.sides { corners_run_in_order(panel, 0, a, b) }
}

pub proof fn is_convex(panel: Panel) {
  claim geometry.is_convex(panel.edges(), panel.pose.is_flipped)

  last_corner_is_first(panel)
  prove every side in 0..panel.sides {
    every other in 0..panel.sides {
      other == side
        or other == geometry.following(side, panel.sides)
        or geometry.depth(panel.edge(side), panel.pose.is_flipped, panel.corner(other).exact()) > 0
    }
  } by {
    corner_is_behind(panel, side, other)
  }
}

proof fn corner_is_behind(panel: Panel, side: Side, other: Side) {
  require side < panel.sides and other < panel.sides
  claim other == side
    or other == geometry.following(side, panel.sides)
    or geometry.depth(panel.edge(side), panel.pose.is_flipped, panel.corner(other).exact()) > 0

  geometry.depth_is_winding(panel.edge(side), panel.pose.is_flipped, panel.corner(other))
  if other < side { corners_never_turn_back(panel, other, side, side + 1) }
  if other > side { corners_never_turn_back(panel, side, side + 1, other) }
}

pub proof fn socket_is_halfway(panel: Panel, side: Side) {
  claim geometry.is_halfway(panel.socket(side), panel.edge(side))
}

proof fn sockets_follow_corners(panel: Panel, a: Side, b: Side, c: Side) {
  require a < b < c < panel.sides
  claim seen_from_front(panel, panel.socket(a), panel.socket(b), panel.socket(c)) > 0

  sockets_average_corners(panel, a, b, c)
  corners_never_turn_back(panel, a, b, c)
  corners_never_turn_back(panel, a, b, c + 1)
  corners_never_turn_back(panel, a, b + 1, c)
  corners_never_turn_back(panel, a, b + 1, c + 1)
  corners_never_turn_back(panel, a + 1, b, c)
  corners_never_turn_back(panel, a + 1, b, c + 1)
  corners_never_turn_back(panel, a + 1, b + 1, c)
  corners_never_turn_back(panel, a + 1, b + 1, c + 1)
}

// The winding of three sockets is the average of the eight windings of the corners beside them.
proof fn sockets_average_corners(panel: Panel, a: Side, b: Side, c: Side) {
  claim 8 * seen_from_front(panel, panel.socket(a), panel.socket(b), panel.socket(c))
    == front_winding(panel, a, b, c)
      + front_winding(panel, a, b, c + 1)
      + front_winding(panel, a, b + 1, c)
      + front_winding(panel, a, b + 1, c + 1)
      + front_winding(panel, a + 1, b, c)
      + front_winding(panel, a + 1, b, c + 1)
      + front_winding(panel, a + 1, b + 1, c)
      + front_winding(panel, a + 1, b + 1, c + 1)

  splits(panel, a, panel.socket(b), panel.socket(c))
  splits(panel, b, panel.socket(c), panel.corner(a))
  splits(panel, b, panel.socket(c), panel.corner(a + 1))
  splits(panel, c, panel.corner(a), panel.corner(b))
  splits(panel, c, panel.corner(a), panel.corner(b + 1))
  splits(panel, c, panel.corner(a + 1), panel.corner(b))
  splits(panel, c, panel.corner(a + 1), panel.corner(b + 1))
}

// The socket moves to the end, so that three uses bring the corners round in their first order.
proof fn splits(panel: Panel, side: Side, p: Point, q: Point) {
  claim 2 * seen_from_front(panel, panel.socket(side), p, q)
    == seen_from_front(panel, p, q, panel.corner(side))
      + seen_from_front(panel, p, q, panel.corner(side + 1))

  socket_is_halfway(panel, side)
}
