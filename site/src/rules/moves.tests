import random
import ../boards/shifts { Shift }
import ./clusters
import ./helpers { twisted_ladder }
import ./tangles

fn right_pair(board: Board) -> Piece {
  :cluster(
    clusters.find(board).first_where(it => it.members == [2, 3]) else panic("no such cluster")
  )
}

fn centers(poses: [Pose]) -> List<(Int, Int)> { poses.map(pose => (Int(pose.x), Int(pose.y))) }

test "a panel slides, turns and flips where it is" {
  board = twisted_ladder()
  expect poses_after(board, :panel(1), :slide(30, -70))[1] == Pose { x: 530, y: 1130 }
  expect poses_after(board, :panel(1), :turn(-15))[1] == Pose { x: 500, y: 1200, turn: 345 }
  expect poses_after(board, :panel(1), :flip)[1]
    == Pose { x: 500, y: 1200, turn: 180, is_flipped: true }
}

test "turning over a cluster takes the twist out of its two cords" {
  var board = twisted_ladder()
  expect tangles.find(board) == [:crossing(2, 3)]
  board.arrange(poses_after(board, right_pair(board), :flip))
  expect centers(board.poses()[2..]) == [(1300, 1200), (1300, 600)]
  expect tangles.find(board) == []
  board.arrange(poses_after(board, right_pair(board), :flip))
  expect board.poses() == twisted_ladder().poses()
}

test "a cluster turns about its middle, and stops at the edge without being squashed" {
  board = twisted_ladder()
  turned = poses_after(board, right_pair(board), :turn(90))
  expect turned[2..] == [Pose { x: 1600, y: 900, turn: 90 }, Pose { x: 1000, y: 900, turn: 90 }]
  pushed = poses_after(board, right_pair(board), :slide(5000, -5000))
  expect centers(pushed[2..]) == [(1800, 200), (1800, 800)]
}

test "a cluster that fits on the board keeps its shape, whatever the move" (
  third: Pose,
  fourth: Pose,
  move: Move,
) {
  var board = twisted_ladder()
  board.arrange(board.poses()[..2] + [third, fourth])
  before = board.line(board.cords[1])
  board.arrange(poses_after(board, right_pair(board), move))
  after = board.line(board.cords[1])
  if distance(third.center(), fourth.center()) < F64(board_size - 2 * margin - 2) {
    expect distance(after.from, after.to).is_near(distance(before.from, before.to), 8.0)
  }
}

test "a flip, a turn and a slide take a panel from any pose to any other" (from: Pose, to: Pose) {
  var board = twisted_ladder()
  board.arrange([from] + board.poses()[1..])
  if from.is_flipped != to.is_flipped { board.arrange(poses_after(board, :panel(0), :flip)) }
  board.arrange(poses_after(board, :panel(0), :turn(to.turn - board.panels[0].pose.turn)))
  board.arrange(poses_after(board, :panel(0), :slide(to.x - from.x, to.y - from.y)))
  expect board.panels[0].pose == to
}

test "turning over a cluster swaps its sockets however it lies, and the edge pushes both alike" {
  var board = each(Shift.small_hours, Shift.dead_of_night, Shift.first_light).deal().start
  var rng = random.new(1), pushed = 0, free = 0
  for cluster in clusters.find(board) {
    for _ in 0..300 {
      // No two panels are more than 1,560 apart, so the cluster fits at any angle.
      (left, top) = (rng.between(200, 700), rng.between(200, 700))
      board.arrange(board.poses().map(_ => Pose {
        x: left + rng.below(1100),
        y: top + rng.below(1100),
        turn: rng.below(360),
        is_flipped: rng.chance(0.5),
      }))

      (first, second) = (board.socket(cluster.plugs.0), board.socket(cluster.plugs.1))
      board.arrange(poses_after(board, :cluster(cluster), :flip))
      (new_first, new_second) = (board.socket(cluster.plugs.0), board.socket(cluster.plugs.1))
      slack = 5.0 + distance(first, second) / 114.0
      if cluster.members.any(member => is_at_edge(board.panels[member].pose)) {
        pushed += 1
        first_push = Point { x: new_first.x - second.x, y: new_first.y - second.y }
        second_push = Point { x: new_second.x - first.x, y: new_second.y - first.y }
        expect distance(first_push, second_push) <= 2.0 * slack
      } else {
        free += 1
        expect distance(new_first, second) <= slack and distance(new_second, first) <= slack
      }
    }
  }

  expect pushed >= 20 and free >= 100
}
