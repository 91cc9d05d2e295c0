import ./helpers { cord, square, wired }

test "a board refuses a missing socket, a cord to the same panel, and a socket that's taken" {
  panels = [square(500, 500), square(900, 500)]
  expect Board.wire(panels, [cord(0, 0, 1, 1), cord(0, 3, 1, 2)]) is not none
  expect Board.wire(panels, [cord(0, 4, 1, 1)]) is none
  expect Board.wire(panels, [cord(0, 0, 2, 1)]) is none
  expect Board.wire(panels, [cord(0, 0, 0, 1)]) is none
  expect Board.wire(panels, [cord(0, 0, 1, 1), cord(1, 2, 0, 0)]) is none
}

test "a cord follows its sockets" {
  var board = wired([square(500, 500), square(900, 500)], [cord(0, 0, 1, 1)])
  board.arrange([Pose { x: 300, y: 400 }, board.panels[1].pose.flipped()])
  expect board.line(board.cords[0])
    == Segment { from: Point { x: 350, y: 450 }, to: Point { x: 950, y: 550 } }
}
