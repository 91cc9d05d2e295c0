const plain = Plan { panels: 6, cords: 9 }
const hanging = Plan { panels: 8, cords: 12, clusters: [3] }

test "a seed always deals the same puzzle, and another seed deals another" {
  expect deal(plain, :shuffling, 7).start == deal(plain, :shuffling, 7).start
  expect deal(plain, :shuffling, 7).start != deal(plain, :shuffling, 8).start
}

test "each kind of mischief changes what it says, and no more" {
  (mischief, flipped, moved) =
    each((Mischief.turning, 0, 0), (Mischief.flipping, 3, 0), (Mischief.twisting, 3, 3))
  puzzle = deal(hanging, mischief, each(0..5))
  pairs = List.filled_by(8, i => (puzzle.start.panels[i].pose, puzzle.solution.panels[i].pose))
  expect pairs.count(((a, b)) => a.is_flipped != b.is_flipped) == flipped
  expect pairs.count(((a, b)) => a.center() != b.center()) <= moved
}

test "a shuffle leaves no panel in its place" {
  puzzle = deal(plain, :shuffling, each(0..5))
  for i, pose in puzzle.start.poses() {
    expect pose.center() != puzzle.solution.panels[i].pose.center()
  }
}
