import random
import ../boards/shifts { Shift }

test "the bench's count is the board's, whether panels are spread out, heaped or in line" (
  seed: u32,
) {
  var board = each(Shift.ten_oclock, Shift.first_light).deal().start
  var bench = Bench(board), rng = random.new(seed)
  (spread, grain) = each((800, 1), (150, 1), (4, 45))
  for _ in 0..25 {
    panel = rng.below(board.panels.size)
    pose = Pose {
      x: 1000 + grain * rng.between(-spread, spread),
      y: 1000 + grain * rng.between(-spread, spread),
      turn: grain * rng.below(360 / grain),
      is_flipped: rng.chance(0.5),
    }

    var poses = board.poses()
    poses[panel] = pose
    board.arrange(poses)
    (count, before) = (tangles.find(board).size, bench.poses())
    expect not bench.try_put(panel, pose, most: count - 1) and bench.poses() == before
    if rng.chance(0.5) {
      expect bench.try_put(panel, pose, most: count)
    } else {
      bench.put(panel, pose)
    }

    expect bench.tangle_count == count and bench.poses() == poses
  }
}

test "no corner of any panel is farther out than the quick test allows" {
  for radius in 100..=200 {
    for turn in 0..360 {
      step = bearing.step(radius, turn)
      expect step.x * step.x + step.y * step.y <= (radius + corner_slack).pow(2)
    }
  }
}

test "aiming turns a panel of a clear layout back to about where it was" {
  solution = each(Shift.all).deal().solution
  bench = Bench(solution)
  for panel, pose in solution.poses() {
    expect bearing.gap(bench.aimed(panel, pose.turned(150)).turn, pose.turn) <= 30
  }
}
