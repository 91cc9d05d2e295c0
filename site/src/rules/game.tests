import ../boards/puzzle
import ../boards/sketch { Plan }

fn new_game(seed: Int) -> Game {
  Game(puzzle.deal(Plan { panels: 6, cords: 9 }, :shuffling, seed))
}

test "undo and redo go through the moves one at a time" {
  var game = new_game(1)
  game.play(:panel(0), :flip)
  flipped = game.board.poses()
  game.play(:panel(1), :turn(40))
  game.undo()
  expect game.board.poses() == flipped and game.move_count == 1
  game.undo()
  expect game.board == game.puzzle.start and game.move_count == 0 and not game.can_undo()
  game.redo()
  expect game.board.poses() == flipped and game.move_count == 1 and game.can_redo()
  game.play(:panel(2), :flip)
  expect not game.can_redo()
}

test "a run of nudges is one move, until the piece or the kind of move changes" {
  var game = new_game(1)
  for _ in 0..3 { game.nudge(:panel(0), :turn(15)) }
  expect game.move_count == 1
  game.nudge(:panel(1), :turn(15))
  game.nudge(:panel(1), :slide(20, 0))
  expect game.move_count == 3
  game.undo()
  game.nudge(:panel(1), :slide(20, 0))
  expect game.move_count == 3
  for _ in 0..3 { game.undo() }
  expect game.board == game.puzzle.start
}

test "a move that changes nothing isn't counted" {
  var game = new_game(1)
  game.play(:panel(0), :slide(0, 0))
  game.nudge(:panel(0), :turn(360))
  expect game.move_count == 0 and not game.can_undo()
}

test "a clear layout wins even if it's the mirror image of the puzzle's own" {
  var game = new_game(each(0..5))
  expect not game.is_won()
  for i, home in copy game.puzzle.solution.poses() {
    if game.board.panels[i].pose.is_flipped == home.is_flipped { game.play(:panel(i), :flip) }
    now = game.board.panels[i].pose
    game.play(:panel(i), :turn(180 - home.turn - now.turn))
    game.play(:panel(i), :slide(2000 - home.x - now.x, home.y - now.y))
  }

  expect game.is_won() and game.board != game.puzzle.solution
}

test "whatever has been played, one hint for each panel is enough to win" (
  seed: u8,
  played: List<(u8, Move)>,
) {
  var game = new_game(seed)
  for (panel, move) in played { game.play(:panel(panel % 6), move) }
  for _ in 0..6 { _ = game.hint() }
  expect game.is_won() and game.hint() is none
}

test "a hint that's undone still counts" {
  var game = new_game(1)
  _ = game.hint()
  game.undo()
  expect game.board == game.puzzle.start and game.hint_count == 1
}

test "hints on a shuffled board never put one panel on top of another" (seed: u8) {
  var game = new_game(seed)
  while game.hint() is not none {
    centers = game.board.poses().map(pose => pose.center())
    expect Set.of(centers).size == centers.size
  }
}
