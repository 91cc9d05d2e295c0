import ./clusters
import ./geometry { Coordinate }
import ./helpers { square, twisted_ladder, wired }

fn at(x: Coordinate, y: Coordinate) -> Point { Point { x, y } }

test "a press takes the top panel, and a selected panel is on top" {
  board = wired([square(500, 500), square(540, 500)], [])
  expect grip_at(at(520, 500), board, [], none) == Grip.body(:panel(1))
  expect grip_at(at(520, 500), board, [], Piece.panel(0)) == Grip.body(:panel(0))
  expect grip_at(at(900, 900), board, [], none) is none
}

test "the ring is there only for a selected piece, and a near miss gives way to a panel" {
  board = wired([square(500, 500), square(750, 500)], [])
  expect grip_at(at(350, 500), board, [], none) is none
  expect grip_at(at(660, 500), board, [], Piece.panel(0)) == Grip.ring(:panel(0))
  expect grip_at(at(300, 500), board, [], Piece.panel(0)) == Grip.ring(:panel(0))
  expect grip_at(at(700, 500), board, [], Piece.panel(0)) == Grip.body(:panel(1))
}

test "a cluster is taken by its halo, and one of its panels by the panel" {
  board = twisted_ladder()
  hanging = clusters.find(board).filter(cluster => cluster.members == [2, 3])
  expect grip_at(at(1440, 600), board, hanging, none) == Grip.body(:cluster(hanging[0]))
  expect grip_at(at(1340, 600), board, hanging, none) == Grip.body(:panel(2))
}
