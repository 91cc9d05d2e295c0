import random { Rng }
import ./helpers { cord, north_east, north_west, south_east, south_west, square, wired }
import ./panel { Pose, SideCount }

test "two cords side by side are clear, and cross if their ends are swapped" {
  panels = [square(500, 500), square(1200, 500)]
  straight = [cord(0, north_east, 1, north_west), cord(0, south_east, 1, south_west)]
  swapped = [cord(0, north_east, 1, south_west), cord(0, south_east, 1, north_west)]
  expect find(wired(panels, straight)) == []
  expect find(wired(panels, swapped)) == [:crossing(0, 1)]
}

test "a cord that doubles back runs across its own panel, at either end" {
  panels = [square(500, 500), square(1200, 500)]
  expect find(wired(panels, [cord(0, north_west, 1, north_west)])) == [:overrun(0, 0)]
  expect find(wired(panels, [cord(0, north_east, 1, north_east)])) == [:overrun(0, 1)]
}

test "a cord runs across a third panel even if it only touches a corner" {
  cords = [cord(0, north_east, 1, north_west)]
  ends = [square(500, 500), square(1200, 500)]
  expect find(wired(ends + [square(850, 450)], cords)) == [:overrun(0, 2)]
  expect find(wired(ends + [square(850, 350)], cords)) == [:overrun(0, 2)]
  expect find(wired(ends + [square(850, 349)], cords)) == []
}

test "piling the panels up hides nothing" {
  pile = [square(500, 500), square(500, 500)]
  expect find(wired(pile, [cord(0, 0, 1, 0)])) == [:overrun(0, 0), :overrun(0, 1)]
}

// This model knows nothing of sides or sockets. It walks along the cord and asks whether a step
// lands inside the circle that fits in the panel, or inside the one that fits round it.
fn nearest_approach(line: Segment, panel: Panel) -> F64 {
  distances = List.filled_by(501, step => {
    part = F64(step) / 500.0
    x = F64(line.from.x) + F64(line.to.x - line.from.x) * part
    y = F64(line.from.y) + F64(line.to.y - line.from.y) * part
    (x - F64(panel.pose.x)).hypot(y - F64(panel.pose.y))
  })

  distances.min() else panic("the walk has steps")
}

test "a cord through a panel's middle is tangled, and one that stays away isn't" (
  poses: (Pose, Pose, Pose),
  sides: SideCount,
) {
  panels = [poses.0, poses.1, poses.2].map(pose => Panel { sides, radius: 170, pose })
  board = wired(panels, [cord(0, 0, 1, 2)])
  inner_radius = 170.0 * (180.0 / F64(sides)).to_radians().cos()
  for position, panel in panels {
    approach = nearest_approach(board.line(board.cords[0]), panel)
    is_tangled = find(board).has(:overrun(0, position))
    if approach < inner_radius - 4.0 { expect is_tangled }
    if approach > 174.0 { expect not is_tangled }
  }
}

// This model has a verdict for every cord. Two convex shapes are apart just if their shadows are,
// along some direction that's square to one of their sides.
fn are_apart(first: [(Int, Int)], second: [(Int, Int)]) -> Bool {
  for shape in [first, second] {
    for i, (x, y) in shape {
      (next_x, next_y) = shape[(i + 1) % shape.size]
      shadows = [first, second].map(
        it => it.map(point => i128(point.0) * (next_y - y) - i128(point.1) * (next_x - x)).sorted()
      )
      (a, b) = (shadows[0], shadows[1])
      if a[a.size - 1] < b[0] or b[b.size - 1] < a[0] { return true }
    }
  }

  false
}

// The model cuts this part off an end that's plugged in. It's too little to get past another edge.
const snip = 10_000_000

fn is_overrun_in_model(board: Board, position: Size) -> Bool {
  (line, panel) = (board.line(board.cords[0]), board.panels[position])
  ends = [Int(position == 0), snip - Int(position == 1)].map(
    step => (
      line.from.x * (snip - step) + line.to.x * step,
      line.from.y * (snip - step) + line.to.y * step,
    )
  )
  corners = List.filled_by(panel.sides, n => (panel.corner(n).x * snip, panel.corner(n).y * snip))
  not are_apart(ends, corners)
}

// These are crowded together, so that many cords pass close to an edge or a corner.
fn crowded_panel(edit rng: Rng) -> Panel {
  (x, y) = (rng.between(700, 1300), rng.between(700, 1300))
  pose = Pose { x, y, turn: rng.below(360), is_flipped: rng.chance(0.5) }
  Panel { sides: rng.between(3, 8), radius: rng.between(100, 200), pose }
}

test "a cord is tangled on a panel just when no straight line parts them" {
  var rng = random.new(1), verdicts = Set<(Size, Bool)>()
  for _ in 0..5000 {
    panels = List.filled_by(3, _ => crowded_panel(edit rng))
    board = wired(panels, [cord(0, rng.below(panels[0].sides), 1, rng.below(panels[1].sides))])
    found = find(board)
    for position in 0..3 {
      is_tangled = found.has(:overrun(0, position))
      expect is_tangled == is_overrun_in_model(board, position)
      verdicts.add((position, is_tangled))
    }
  }

  expect verdicts.size == 6
}

test "a cord along its own panel's edge is tangled, and one a hair outside that isn't" {
  cords = [cord(0, north_east, 1, north_west)]
  expect find(wired([square(500, 500), square(1100, 1000)], cords)) == [:overrun(0, 0)]
  expect find(wired([square(500, 500), square(1101, 1000)], cords)) == []
}
