import ../boards/drafting
import ../boards/jobs { Job, Traffic }

test "a clear layout's nearest image is itself, however it's mirrored and turned, and is clear" (
  traffic: Traffic,
  seed: u32,
) {
  solution = Job.overtime(traffic, seed).deal().solution
  var board = copy solution
  for step in 0..8 {
    board.arrange(board.poses().map(it => it.turned(270).moved_to(it.y, 2000 - it.x)))
    if step == 4 {
      board.arrange(board.poses().map(it => it.flipped().moved_to(2000 - it.x, it.y)))
    }

    expect nearest_image(solution, board) == board.poses()
    expect tangles.find(board).is_empty() and drafting.is_roomy(board)
  }
}
