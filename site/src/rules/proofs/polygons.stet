// Why `Segment.touches` is true just when a point of the segment is on the polygon.
part of geometry

pub proof fn touching_is_exact(line: Segment, edges: [Segment], is_backward: Bool) {
  require is_convex(edges, is_backward)
  claim line.touches(edges) == any part: Fraction { is_covered_at(line, part, edges, is_backward) }

  prove every part: Fraction {
    if is_covered_at(line, part, edges, is_backward) { line.touches(edges) }
  } by {
    covered_point_is_found(line, part, edges, is_backward)
  }

  if edges.find_where(edge => line.meets(edge)) is some(side) {
    met_edge_is_covered(line, edges, is_backward, side)
  } else if is_inside(line.from, edges) {
    inside_is_covered(line, edges, is_backward)
  }
}

spec fn corner_depth(edge: Segment, is_backward: Bool, point: Point) -> Int {
  depth(edge, is_backward, point.exact())
}

pub proof fn depth_is_winding(edge: Segment, is_backward: Bool, point: Point) {
  spec lean = winding(edge.from, edge.to, point)
  claim depth(edge, is_backward, point.exact()) == if is_backward { -lean } else { lean }
}

// Depth changes evenly along a segment.
proof fn depth_blends(edge: Segment, is_backward: Bool, line: Segment, s: Int, n: Int) {
  claim depth(edge, is_backward, line.at(s, n))
    == corner_depth(edge, is_backward, line.from) * (n - s)
      + corner_depth(edge, is_backward, line.to) * s
}

// How deep the two ends of one edge are behind another.
proof fn edge_is_behind(edges: [Segment], is_backward: Bool, side: Int, other: Int) {
  require is_convex(edges, is_backward) and 0 <= side < edges.size and 0 <= other < edges.size

  spec start = corner_depth(edges[other], is_backward, edges[side].from)
  spec end = corner_depth(edges[other], is_backward, edges[side].to)
  claim start >= 0 and end >= 0
  claim (start == 0) == (side == other or side == following(other, edges.size))
  claim (end == 0) == (side == other or other == following(side, edges.size))
}

proof fn rim_is_covered(edges: [Segment], is_backward: Bool, side: Int, t: Int, n: Int) {
  require is_convex(edges, is_backward) and 0 <= side < edges.size and 0 <= t <= n
  claim covers(edges, is_backward, edges[side].at(t, n))

  prove every i in 0..edges.size { depth(edges[i], is_backward, edges[side].at(t, n)) >= 0 } by {
    edge_is_behind(edges, is_backward, side, i)
    depth_blends(edges[i], is_backward, edges[side], t, n)
  }
}

proof fn met_edge_is_covered(line: Segment, edges: [Segment], is_backward: Bool, side: Int) {
  require is_convex(edges, is_backward)
    and 0 <= side < edges.size
    and share_a_point(line, edges[side])
  claim any part: Fraction { is_covered_at(line, part, edges, is_backward) }

  prove every ways: Ways {
    if lead_to_same_point(line, edges[side], ways) {
      is_covered_at(line, Fraction { s: ways.s, n: ways.n }, edges, is_backward)
    }
  } by {
    rim_is_covered(edges, is_backward, side, ways.t, ways.n)
  }
}

// `is_inside` doesn't know which way the edges run. That's safe, as no point is beyond them all.
proof fn inside_is_covered(line: Segment, edges: [Segment], is_backward: Bool) {
  require is_convex(edges, is_backward) and is_inside(line.from, edges)
  claim is_covered_at(line, Fraction { s: 0, n: 1 }, edges, is_backward)

  if every edge in edges { corner_depth(edge, is_backward, line.from) < 0 } {
    beyond_every_chord(line.from, edges, is_backward, edges.size - 1)
  }

  prove line.at(0, 1) == line.from.exact()
}

// A point beyond every edge would be beyond every chord from the first corner, even the last one,
// which has no length.
proof fn beyond_every_chord(point: Point, edges: [Segment], is_backward: Bool, side: Int) {
  require is_convex(edges, is_backward) and 0 <= side < edges.size
  require every edge in edges { corner_depth(edge, is_backward, point) < 0 }
  claim corner_depth(Segment { from: edges[0].from, to: edges[side].to }, is_backward, point) < 0

  if side > 0 {
    beyond_every_chord(point, edges, is_backward, side - 1)
    edge_is_behind(edges, is_backward, 0, side)
  }
}

// A segment that has a point on the polygon either starts inside it, or comes in over an edge.
proof fn covered_point_is_found(
  line: Segment,
  part: Fraction,
  edges: [Segment],
  is_backward: Bool,
) {
  require is_convex(edges, is_backward) and is_covered_at(line, part, edges, is_backward)
  claim line.touches(edges)

  if edges.find_where(edge => corner_depth(edge, is_backward, line.from) <= 0) is some(side) {
    comes_in(line, part, edges, is_backward, side)
  }
}

// Where the segment reaches the line of an edge that its start isn't behind.
spec fn entry(line: Segment, edge: Segment, is_backward: Bool) -> Fraction {
  start = corner_depth(edge, is_backward, line.from)
  end = corner_depth(edge, is_backward, line.to)
  if start == 0 { Fraction { s: 0, n: 1 } } else { Fraction { s: -start, n: end - start } }
}

spec fn is_behind_at(line: Segment, part: Fraction, edge: Segment, is_backward: Bool) -> Bool {
  depth(edge, is_backward, line.at(part.s, part.n)) >= 0
}

// Of the lines that the segment has to get past, it reaches one last. That's where it comes in.
spec fn last_entered(
  line: Segment,
  edges: [Segment],
  is_backward: Bool,
  first: Int,
  count: Int,
) -> Int {
  require 0 <= first < edges.size and 0 <= count <= edges.size
  claim 0 <= result < edges.size

  if count == 0 { return first }
  so_far = last_entered(line, edges, is_backward, first, count - 1)
  if is_behind_at(line, entry(line, edges[so_far], is_backward), edges[count - 1], is_backward) {
    so_far
  } else {
    count - 1
  }
}

spec fn is_up_to(early: Fraction, late: Fraction) -> Bool {
  early.n > 0 and 0 <= early.s <= early.n and early.s * late.n <= late.s * early.n
}

proof fn entry_is_on_line(line: Segment, part: Fraction, edge: Segment, is_backward: Bool) {
  require part.n > 0 and 0 <= part.s <= part.n and is_behind_at(line, part, edge, is_backward)
  require corner_depth(edge, is_backward, line.from) <= 0

  spec way_in = entry(line, edge, is_backward)
  claim is_up_to(way_in, part) and depth(edge, is_backward, line.at(way_in.s, way_in.n)) == 0

  depth_blends(edge, is_backward, line, part.s, part.n)
}

// A segment that's beyond an edge's line, and later isn't, began beyond it and enters in between.
proof fn enters_later(
  line: Segment,
  early: Fraction,
  part: Fraction,
  edge: Segment,
  is_backward: Bool,
) {
  require part.n > 0 and 0 <= part.s <= part.n and is_up_to(early, part)
  require is_behind_at(line, part, edge, is_backward)
    and not is_behind_at(line, early, edge, is_backward)
  claim corner_depth(edge, is_backward, line.from) < 0
    and is_up_to(early, entry(line, edge, is_backward))

  goes_one_way(line, early, part, edge, is_backward)
  depth_blends(edge, is_backward, line, early.s, early.n)
}

proof fn stays_behind(
  line: Segment,
  early: Fraction,
  middle: Fraction,
  late: Fraction,
  edge: Segment,
  is_backward: Bool,
) {
  require late.n > 0 and is_up_to(early, middle) and is_up_to(middle, late)
  require is_behind_at(line, early, edge, is_backward)
    and is_behind_at(line, late, edge, is_backward)
  claim is_behind_at(line, middle, edge, is_backward)

  goes_one_way(line, early, middle, edge, is_backward)
  goes_one_way(line, middle, late, edge, is_backward)
}

// A segment heading inward can't leave, and one heading outward can't enter.
proof fn goes_one_way(
  line: Segment,
  early: Fraction,
  late: Fraction,
  edge: Segment,
  is_backward: Bool,
) {
  require late.n > 0 and is_up_to(early, late)

  spec gain = corner_depth(edge, is_backward, line.to) - corner_depth(edge, is_backward, line.from)
  spec first = depth(edge, is_backward, line.at(early.s, early.n))
  spec second = depth(edge, is_backward, line.at(late.s, late.n))
  claim if gain >= 0 { first < 0 or second >= 0 } else { second < 0 or first >= 0 }

  gap = late.s * early.n - early.s * late.n
  prove second * early.n - first * late.n == gain * gap
}

proof fn last_entry_is_behind(
  line: Segment,
  part: Fraction,
  edges: [Segment],
  is_backward: Bool,
  first: Int,
  count: Int,
) {
  require is_covered_at(line, part, edges, is_backward) and 0 <= count <= edges.size
  require 0 <= first < edges.size and corner_depth(edges[first], is_backward, line.from) <= 0

  spec last = edges[last_entered(line, edges, is_backward, first, count)]
  claim corner_depth(last, is_backward, line.from) <= 0
  claim every i in 0..count {
    is_behind_at(line, entry(line, last, is_backward), edges[i], is_backward)
  }

  unfold is_covered_at(line, part, edges, is_backward)
  if count > 0 {
    last_entry_is_behind(line, part, edges, is_backward, first, count - 1)
    so_far = edges[last_entered(line, edges, is_backward, first, count - 1)]
    early = entry(line, so_far, is_backward)
    if not is_behind_at(line, early, edges[count - 1], is_backward) {
      entry_is_on_line(line, part, so_far, is_backward)
      enters_later(line, early, part, edges[count - 1], is_backward)
      later = entry(line, edges[count - 1], is_backward)
      prove every i in 0..count - 1 { is_behind_at(line, later, edges[i], is_backward) } by {
        stays_behind(line, early, later, part, edges[i], is_backward)
      }
    }
  }
}

proof fn comes_in(line: Segment, part: Fraction, edges: [Segment], is_backward: Bool, first: Int) {
  require is_convex(edges, is_backward) and is_covered_at(line, part, edges, is_backward)
  require 0 <= first < edges.size and corner_depth(edges[first], is_backward, line.from) <= 0
  claim any edge in edges { share_a_point(line, edge) }

  last_entry_is_behind(line, part, edges, is_backward, first, edges.size)
  side = last_entered(line, edges, is_backward, first, edges.size)
  entry_is_on_line(line, part, edges[side], is_backward)
  before = if side == 0 { edges.size - 1 } else { side - 1 }
  after = following(side, edges.size)
  edge_is_behind(edges, is_backward, side, before)
  edge_is_behind(edges, is_backward, side, after)
  is_between_corners(
    line,
    entry(line, edges[side], is_backward),
    edges[before],
    edges[side],
    edges[after],
    is_backward,
  )
}

// A point of an edge's line is on the edge itself, if it's behind the edges on either side.
proof fn is_between_corners(
  line: Segment,
  part: Fraction,
  before: Segment,
  edge: Segment,
  after: Segment,
  is_backward: Bool,
) {
  spec point = line.at(part.s, part.n)

  require part.n > 0 and 0 <= part.s <= part.n and depth(edge, is_backward, point) == 0
  require before.to == edge.from and corner_depth(before, is_backward, edge.to) > 0
  require corner_depth(after, is_backward, edge.from) > 0
    and corner_depth(after, is_backward, edge.to) == 0
  require depth(before, is_backward, point) >= 0 and depth(after, is_backward, point) >= 0

  claim share_a_point(line, edge)

  height = corner_depth(before, is_backward, edge.to)
  t = depth(before, is_backward, point)
  (s, n) = (part.s * height, part.n * height)
  depth_locates(point, before, edge, is_backward)

  // The point is t/n of the way along the edge, and it's behind the next edge only if t <= n.
  prove line.at(s, n) == edge.at(t, n)
  depth_blends(after, is_backward, edge, t, n)
  prove depth(after, is_backward, line.at(s, n)) == height * depth(after, is_backward, point)
  shared_at(line, edge, s, t, n)
}

// How far a point is along an edge's line shows in its depth behind the edge before.
proof fn depth_locates(point: ExactPoint, before: Segment, edge: Segment, is_backward: Bool) {
  require before.to == edge.from and depth(edge, is_backward, point) == 0

  spec height = corner_depth(before, is_backward, edge.to)
  spec found = edge.at(depth(before, is_backward, point), point.scale * height)
  claim found.x == point.x * height and found.y == point.y * height
}

// From the middle of an edge, a segment leaves the polygon at once just if it heads beyond that
// edge.
pub proof fn leaving_is_exact(line: Segment, edges: [Segment], is_backward: Bool, side: Int) {
  require is_convex(edges, is_backward) and 0 <= side < edges.size
  require is_halfway(line.from, edges[side])
  claim (depth(edges[side], is_backward, line.to.exact()) >= 0) == any part: Fraction {
    part.s != 0 and is_covered_at(line, part, edges, is_backward)
  }

  prove every part: Fraction {
    if part.s != 0 and is_covered_at(line, part, edges, is_backward) {
      corner_depth(edges[side], is_backward, line.to) >= 0
    }
  } by {
    depth_blends(edges[side], is_backward, line, part.s, part.n)
  }

  if corner_depth(edges[side], is_backward, line.to) >= 0 {
    // A short enough step can't get past any other edge.
    prove every i in 0..edges.size {
      depth(edges[i], is_backward, line.at(1, deepest + 1)) >= 0
    } by {
      middle_is_behind(line.from, edges, is_backward, side, i)
      depth_is_limited(edges[i], is_backward, line.to)
    }
  }
}

const deepest = 8 * farthest * farthest

proof fn depth_is_limited(edge: Segment, is_backward: Bool, point: Point) {
  claim corner_depth(edge, is_backward, point) >= -deepest
}

proof fn middle_is_behind(
  middle: Point,
  edges: [Segment],
  is_backward: Bool,
  side: Int,
  other: Int,
) {
  require is_convex(edges, is_backward) and 0 <= side < edges.size and 0 <= other < edges.size
  require is_halfway(middle, edges[side])

  spec behind = corner_depth(edges[other], is_backward, middle)
  claim if other == side { behind == 0 } else { behind > 0 }

  edge_is_behind(edges, is_backward, side, other)
}
