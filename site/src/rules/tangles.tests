import ./helpers { cord, north_east, north_west, south_east, south_west, square, wired }
import ./panel { Pose, SideCount }

test "two cords side by side are clear, and cross if their ends are swapped" {
  panels = [square(500, 500), square(1200, 500)]
  straight = [cord(0, north_east, 1, north_west), cord(0, south_east, 1, south_west)]
  swapped = [cord(0, north_east, 1, south_west), cord(0, south_east, 1, north_west)]
  expect find(wired(panels, straight)) == []
  expect find(wired(panels, swapped)) == [:crossing(0, 1)]
}

test "a cord that doubles back runs across its own panel, at either end" {
  panels = [square(500, 500), square(1200, 500)]
  expect find(wired(panels, [cord(0, north_west, 1, north_west)])) == [:overrun(0, 0)]
  expect find(wired(panels, [cord(0, north_east, 1, north_east)])) == [:overrun(0, 1)]
}

test "a cord runs across a third panel even if it only touches a corner" {
  cords = [cord(0, north_east, 1, north_west)]
  ends = [square(500, 500), square(1200, 500)]
  expect find(wired(ends + [square(850, 450)], cords)) == [:overrun(0, 2)]
  expect find(wired(ends + [square(850, 350)], cords)) == [:overrun(0, 2)]
  expect find(wired(ends + [square(850, 349)], cords)) == []
}

test "piling the panels up hides nothing" {
  pile = [square(500, 500), square(500, 500)]
  expect find(wired(pile, [cord(0, 0, 1, 0)])) == [:overrun(0, 0), :overrun(0, 1)]
}

// This model knows nothing of sides or sockets. It walks along the cord and asks whether a step
// lands inside the circle that fits in the panel, or inside the one that fits round it.
fn nearest_approach(line: Segment, panel: Panel) -> F64 {
  distances = List.filled_by(501, step => {
    part = F64(step) / 500.0
    x = F64(line.from.x) + F64(line.to.x - line.from.x) * part
    y = F64(line.from.y) + F64(line.to.y - line.from.y) * part
    (x - F64(panel.pose.x)).hypot(y - F64(panel.pose.y))
  })

  distances.min() else panic("the walk has steps")
}

test "a cord through a panel's middle is tangled, and one that stays away isn't" (
  poses: (Pose, Pose, Pose),
  sides: SideCount,
) {
  panels = [poses.0, poses.1, poses.2].map(pose => Panel { sides, radius: 170, pose })
  board = wired(panels, [cord(0, 0, 1, 2)])
  inner_radius = 170.0 * (180.0 / F64(sides)).to_radians().cos()
  for position, panel in panels {
    approach = nearest_approach(board.line(board.cords[0]), panel)
    is_tangled = find(board).has(:overrun(0, position))
    if approach < inner_radius - 4.0 { expect is_tangled }
    if approach > 174.0 { expect not is_tangled }
  }
}
