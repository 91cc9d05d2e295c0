import ./clusters
import ./geometry { distance }
import ./helpers { twisted_ladder }
import ./tangles

fn right_pair(board: Board) -> Piece {
  :cluster(
    clusters.find(board).first_where(it => it.members == [2, 3]) else panic("no such cluster")
  )
}

fn centers(poses: [Pose]) -> List<(Int, Int)> { poses.map(pose => (Int(pose.x), Int(pose.y))) }

test "a panel slides, turns and flips where it is" {
  board = twisted_ladder()
  expect poses_after(board, :panel(1), :slide(30, -70))[1] == Pose { x: 530, y: 1130 }
  expect poses_after(board, :panel(1), :turn(-15))[1] == Pose { x: 500, y: 1200, turn: 345 }
  expect poses_after(board, :panel(1), :flip)[1]
    == Pose { x: 500, y: 1200, turn: 180, is_flipped: true }
}

test "turning over a cluster takes the twist out of its two cords" {
  var board = twisted_ladder()
  expect tangles.find(board) == [:crossing(2, 3)]
  board.arrange(poses_after(board, right_pair(board), :flip))
  expect centers(board.poses()[2..]) == [(1300, 1200), (1300, 600)]
  expect tangles.find(board) == []
  board.arrange(poses_after(board, right_pair(board), :flip))
  expect board.poses() == twisted_ladder().poses()
}

test "a cluster turns about its middle, and stops at the edge without being squashed" {
  board = twisted_ladder()
  turned = poses_after(board, right_pair(board), :turn(90))
  expect turned[2..] == [Pose { x: 1600, y: 900, turn: 90 }, Pose { x: 1000, y: 900, turn: 90 }]
  pushed = poses_after(board, right_pair(board), :slide(5000, -5000))
  expect centers(pushed[2..]) == [(1800, 200), (1800, 800)]
}

test "a cluster that fits on the board keeps its shape, whatever the move" (
  third: Pose,
  fourth: Pose,
  move: Move,
) {
  var board = twisted_ladder()
  board.arrange(board.poses()[..2] + [third, fourth])
  before = board.line(board.cords[1])
  board.arrange(poses_after(board, right_pair(board), move))
  after = board.line(board.cords[1])
  if distance(third.center(), fourth.center()) < F64(board_size - 2 * margin - 2) {
    expect distance(after.from, after.to).is_near(distance(before.from, before.to), 8.0)
  }
}

test "a flip, a turn and a slide take a panel from any pose to any other" (from: Pose, to: Pose) {
  var board = twisted_ladder()
  board.arrange([from] + board.poses()[1..])
  if from.is_flipped != to.is_flipped { board.arrange(poses_after(board, :panel(0), :flip)) }
  board.arrange(poses_after(board, :panel(0), :turn(to.turn - board.panels[0].pose.turn)))
  board.arrange(poses_after(board, :panel(0), :slide(to.x - from.x, to.y - from.y)))
  expect board.panels[0].pose == to
}
