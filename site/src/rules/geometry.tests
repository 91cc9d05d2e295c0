fn segment(x1: Coordinate, y1: Coordinate, x2: Coordinate, y2: Coordinate) -> Segment {
  Segment { from: Point { x: x1, y: y1 }, to: Point { x: x2, y: y2 } }
}

expect winding(Point { x: 0, y: 0 }, Point { x: 4, y: 0 }, Point { x: 4, y: 3 }) > 0
expect distance(Point { x: 1, y: 1 }, Point { x: 4, y: 5 }) == 5.0

// The slow way to tell, which lists the points that are some number of steps along a segment.
fn points_along(line: Segment, steps: Int) -> Set<(Int, Int)> {
  Set.of(
    List.filled_by(
      steps + 1,
      step => (
        line.from.x * (steps - step) + line.to.x * step,
        line.from.y * (steps - step) + line.to.y * step,
      ),
    )
  )
}

test "on a small grid, segments meet just when a walk along each finds a shared point" {
  // Lines through a 3 by 3 grid can only meet at a multiple of 1/120 of their length.
  lines = List.filled_by(81, n => segment(n % 3, n / 3 % 3, n / 9 % 3, n / 27))
  walks = lines.map(line => points_along(line, 120))
  for i, a in lines {
    for j, b in lines {
      expect a.meets(b) == walks[i].any(point => walks[j].has(point))
    }
  }
}

test "a segment touches a polygon that it crosses, grazes or lies inside" {
  clockwise = [segment(0, 0, 10, 0), segment(10, 0, 0, 10), segment(0, 10, 0, 0)]
  backward = [segment(0, 0, 0, 10), segment(0, 10, 10, 0), segment(10, 0, 0, 0)]
  edges = each(clockwise, backward)
  expect segment(-5, 2, 20, 2).touches(edges)
  expect segment(10, -5, 10, 5).touches(edges)
  expect segment(1, 1, 2, 2).touches(edges)
  expect not segment(11, 0, 0, 11).touches(edges)
  expect not segment(11, 0, 20, 0).touches(edges)
}
