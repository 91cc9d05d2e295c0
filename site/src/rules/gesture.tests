import ./clusters
import ./geometry { Coordinate }
import ./helpers { square, twisted_ladder, wired }

fn at(x: Coordinate, y: Coordinate) -> Point { Point { x, y } }

// This board is 500 pixels wide.
fn mouse(x: Coordinate, y: Coordinate) -> Pointer {
  Pointer {
    id: 1,
    is_touch: false,
    point: at(x, y),
    pixel: Pixel { x: F64(x) / 4.0, y: F64(y) / 4.0 },
    time_ms: 0.0,
  }
}

test "a press takes the top panel, and a selected panel is on top" {
  board = wired([square(500, 500), square(540, 500)], [])
  expect grip_at(at(520, 500), board, [], none) == Grip.body(:panel(1))
  expect grip_at(at(520, 500), board, [], Piece.panel(0)) == Grip.body(:panel(0))
  expect grip_at(at(900, 900), board, [], none) is none
}

test "the ring is there only for a selected piece, and a near miss gives way to a panel" {
  board = wired([square(500, 500), square(750, 500)], [])
  expect grip_at(at(350, 500), board, [], none) is none
  expect grip_at(at(660, 500), board, [], Piece.panel(0)) == Grip.ring(:panel(0))
  expect grip_at(at(300, 500), board, [], Piece.panel(0)) == Grip.ring(:panel(0))
  expect grip_at(at(700, 500), board, [], Piece.panel(0)) == Grip.body(:panel(1))
}

test "a cluster is taken by its halo, and one of its panels by the panel" {
  board = twisted_ladder()
  hanging = clusters.find(board).filter(cluster => cluster.members == [2, 3])
  expect grip_at(at(1440, 600), board, hanging, none) == Grip.body(:cluster(hanging[0]))
  expect grip_at(at(1340, 600), board, hanging, none) == Grip.body(:panel(2))
}

test "a wobble is still a click, but a drag that comes back is still a drag" {
  var drag = Drag(mouse(500, 600), :body(:panel(0)), twisted_ladder())
  drag.follow(mouse(508, 595))
  expect drag.move is none
  drag.follow(mouse(600, 550))
  expect drag.move == Move.slide(100, -50)
  drag.follow(mouse(503, 600))
  expect drag.move == Move.slide(3, 0)
}

test "the ring turns a panel as far as the pointer has gone round it" {
  var drag = Drag(mouse(650, 600), :ring(:panel(0)), twisted_ladder())
  drag.follow(mouse(500, 1500))
  expect drag.move == Move.turn(90)
}
