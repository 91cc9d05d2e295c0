// Why the test in `Segment.meets` is passed just when two segments share a point.
part of geometry

proof fn meeting_is_exact(a: Segment, b: Segment) {
  claim a.passes_crossing_test(b) == share_a_point(a, b)

  prove every ways: Ways {
    if lead_to_same_point(a, b, ways) { a.passes_crossing_test(b) }
  } by {
    shared_point_is_found(a, b, ways.s, ways.t, ways.n)
  }

  if a.passes_crossing_test(b) {
    if winding(b.from, b.to, a.from) == winding(b.from, b.to, a.to) {
      overlap_is_real(a, b)
    } else {
      crossing_is_real(a, b)
    }
  }
}

// No crossing is ever missed. If going s/n of the way along one segment and t/n of the way along
// another brings you to the same point, then they pass the test.
proof fn shared_point_is_found(a: Segment, b: Segment, s: Int, t: Int, n: Int) {
  require n > 0 and 0 <= s <= n and 0 <= t <= n
  require a.from.x * (n - s) + a.to.x * s == b.from.x * (n - t) + b.to.x * t
  require a.from.y * (n - s) + a.to.y * s == b.from.y * (n - t) + b.to.y * t
  claim a.passes_crossing_test(b)

  ends_straddle(a, b, s, t, n)
  ends_straddle(b, a, t, s, n)
}

// The shared point is on b's line, and its winding is a blend of the windings of a's two ends.
proof fn ends_straddle(a: Segment, b: Segment, s: Int, t: Int, n: Int) {
  require n > 0 and 0 <= s <= n
  require a.from.x * (n - s) + a.to.x * s == b.from.x * (n - t) + b.to.x * t
  require a.from.y * (n - s) + a.to.y * s == b.from.y * (n - t) + b.to.y * t
  claim a.reaches_line_of(b)

  start = winding(b.from, b.to, a.from)
  end = winding(b.from, b.to, a.to)

  // This is n times the winding of the shared point.
  prove start * (n - s) + end * s == 0
  blend_is_between(start, end, s, n)
}

proof fn blend_is_between(start: Int, end: Int, s: Int, n: Int) {
  require n > 0 and 0 <= s <= n and start * (n - s) + end * s == 0
  claim min(start, end) <= 0 <= max(start, end)
}

proof fn shared_at(a: Segment, b: Segment, s: Int, t: Int, n: Int) {
  require n > 0 and 0 <= s <= n and 0 <= t <= n and a.at(s, n) == b.at(t, n)
  claim share_a_point(a, b) and share_a_point(b, a)

  prove lead_to_same_point(a, b, Ways { s, t, n })
  prove lead_to_same_point(b, a, Ways { s: t, t: s, n })
}

// Segments that aren't parallel meet where the winding of each about the other falls to zero.
proof fn crossing_is_real(a: Segment, b: Segment) {
  require a.reaches_line_of(b) and b.reaches_line_of(a)
  require winding(b.from, b.to, a.from) != winding(b.from, b.to, a.to)
  claim share_a_point(a, b)

  s = winding(b.from, b.to, a.from)
  t = -winding(a.from, a.to, b.from)
  n = s - winding(b.from, b.to, a.to)
  if n > 0 { shared_at(a, b, s, t, n) } else { shared_at(a, b, -s, -t, -n) }
}

// Parallel segments that pass the test are on one line, and an end of one is on the other.
proof fn overlap_is_real(a: Segment, b: Segment) {
  require a.passes_crossing_test(b)
  require winding(b.from, b.to, a.from) == winding(b.from, b.to, a.to)
  claim share_a_point(a, b)

  if is_alongside(b.from, a) {
    end_is_shared(a, b, 0)
  } else if is_alongside(b.to, a) {
    end_is_shared(a, b, 1)
  } else if is_alongside(a.from, b) {
    end_is_shared(b, a, 0)
  } else {
    shared_at(a, b, 0, 0, 1)
  }
}

spec fn is_within(place: Int, start: Int, end: Int) -> Bool {
  start != end and min(start, end) <= place <= max(start, end)
}

spec fn is_alongside(point: Point, line: Segment) -> Bool {
  is_within(point.x, line.from.x, line.to.x) or is_within(point.y, line.from.y, line.to.y)
}

// `end` is 0 for b's start, and 1 for its other end.
proof fn end_is_shared(a: Segment, b: Segment, end: Int) {
  spec point = if end == 0 { b.from } else { b.to }

  require 0 <= end <= 1 and winding(a.from, a.to, point) == 0 and is_alongside(point, a)

  claim share_a_point(a, b) and share_a_point(b, a)

  (s, n) = if is_within(point.x, a.from.x, a.to.x) {
    (point.x - a.from.x, a.to.x - a.from.x)
  } else {
    (point.y - a.from.y, a.to.y - a.from.y)
  }

  if n > 0 { shared_at(a, b, s, end * n, n) } else { shared_at(a, b, -s, -end * n, -n) }
}
