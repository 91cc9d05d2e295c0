const square = Panel { sides: 4, radius: 100, pose: Pose { x: 500, y: 500 } }

fn sockets(panel: Panel) -> List<(Int, Int)> {
  List.filled_by(panel.sides, side => (Int(panel.socket(side).x), Int(panel.socket(side).y)))
}

expect sockets(square) == [(550, 550), (450, 550), (450, 450), (550, 450)]

test "a flip swaps left and right, and a quarter turn moves each socket to the next one's place" {
  flipped = Panel { ..square, pose: square.pose.flipped() }
  expect sockets(flipped) == [(450, 550), (550, 550), (550, 450), (450, 450)]
  turned = Panel { ..square, pose: square.pose.turned(90) }
  expect sockets(turned) == [(450, 550), (450, 450), (550, 450), (550, 550)]
}

test "at every angle, sockets run clockwise on the front and anticlockwise on the back" {
  (sides, radius, is_flipped) = (each(3..=8), each(100, 135, 200), each(false, true))
  for turn in 0..360 {
    panel = Panel { sides, radius, pose: Pose { x: margin, y: margin, turn, is_flipped } }
    for side in 0..sides {
      (socket, edge) = (panel.socket(side), panel.edge(side))
      order = winding(socket, panel.socket((side + 1) % sides), panel.socket((side + 2) % sides))
      expect if is_flipped { order < 0 } else { order > 0 }
      expect winding(edge.from, edge.to, socket) == 0
      expect not panel.faces(side, panel.corner(side + 2))
      expect edge.from.x >= 0 and edge.from.y >= 0
    }
  }
}

test "a socket faces what's beyond its side, and not what's behind it or in line with it" {
  expect square.faces(0, Point { x: 900, y: 300 })
  expect not square.faces(0, Point { x: 900, y: 200 })
  expect not square.faces(0, Point { x: 100, y: 100 })
}

expect square.pose.moved_to(-40, 9000) == Pose { x: 200, y: 1800 }

// The proofs about running across a panel take its corners as they are.
test "a panel's corners are those of a regular polygon, to within rounding" (panel: Panel) {
  for number in 0..panel.sides {
    around = F64(360 * number / panel.sides) * if panel.pose.is_flipped { -1.0 } else { 1.0 }
    (angle, radius) = ((F64(panel.pose.turn) + around).to_radians(), F64(panel.radius))
    expect F64(panel.corner(number).x - panel.pose.x).is_near(radius * angle.cos(), 1.02)
    expect F64(panel.corner(number).y - panel.pose.y).is_near(radius * angle.sin(), 1.02)
  }
}
