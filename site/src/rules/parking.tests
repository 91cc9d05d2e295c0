import ./helpers { square, wired }

test "a panel goes to the preferred spot if that has room, and otherwise no farther than it must" {
  board = wired([square(500, 500), square(620, 500), square(1500, 1500)], [])
  expect find_spot(board, 1, preferred: Point { x: 333, y: 1555 }) == Point { x: 333, y: 1555 }
  expect find_spot(board, 1, preferred: Point { x: 1400, y: 1400 }) == Point { x: 800, y: 500 }
}
