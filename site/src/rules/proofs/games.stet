// What's proved about several steps of a game together. The page runs none of this. Each function
// plays some steps on a copy of any game, and claims how that ends.
part of game

// A whole run of turns depends only on its total.
fn turns_add_up(began: Game, piece: Piece, steps: [Int]) -> Game {
  proved require not is_turning(began, piece)
  proved require any panel in 0..began.board.panels.size { piece.holds(panel) }

  // It's one turn of the ring by the total.
  claim if began.preview(piece, :turn(steps.sum().floor_mod(360))) returns turned {
    result.board == turned
  }

  // Turning back, or going round in whole circles, leaves every panel where it was.
  claim if steps.sum() % 360 == 0 { result.board == began.board }

  var game = copy began
  for at, step in steps {
    invariant game.puzzle == began.puzzle
    invariant game.run == Run.turns(piece, began.board, steps[..at].sum().floor_mod(360))
      or (identical(game, began) and steps[..at].sum() % 360 == 0)

    game.nudge(piece, :turn(step))
  }

  game
}

// A hint for each tangle is always enough to win. game.tests also runs this, to see that it ends.
fn hints_lead_to_a_win(began: Game) -> Game {
  claim tangles.find(result.board).is_empty()

  var game = copy began
  most = tangles.find(began.board).size
  for taken in 0..most {
    invariant tangles.find(game.board).size <= most - taken

    game.show_hint()
    game.take_hint()
  }

  game
}

// Start over and then Undo is a look at the board as it was dealt, which costs nothing.
fn look_and_go_back(began: Game, wants_hint: Bool) -> Game {
  claim result.board == began.board and result.move_count == began.move_count

  // No hint is lost on the way, whether it was shown before or during the look.
  claim result.hint_count == began.hint_count + Int(wants_hint)

  var game = copy began
  game.start_over()
  if wants_hint { game.show_hint() }
  game.undo()
  game
}

// Going a step one way and then the other changes nothing that's saved, hints included.
fn step_and_return(began: Game, undoes_first: Bool) -> Game {
  proved require if undoes_first { began.can_undo() } else { began.can_redo() }
  claim result.standing() == began.standing()

  var game = copy began
  if undoes_first { game.undo() }
  game.redo()
  if not undoes_first { game.undo() }
  game
}

// No mix of Undo and Redo finds any work in a game that has nothing to lose.
fn search_history(began: Game, undoes: [Bool]) -> Game {
  proved require began.has_nothing_to_lose()
  claim result.board == began.board and result.move_count == 0 and result.hint_count == 0

  var game = copy began
  for is_undo in undoes {
    invariant identical(game, began)

    if is_undo { game.undo() } else { game.redo() }
  }

  game
}

pub proof fn resumes_as_it_was_left(game: Game) {
  spec resumed = Game.resume(game.puzzle, game.standing())
  claim resumed.board == game.board
  claim resumed.move_count == game.move_count and resumed.hint_count == game.hint_count
}

// The rest are the terms that these claims, and game.stet's own, are written in.

spec fn is_turning(game: Game, piece: Piece) -> Bool {
  game.run is some(:turns(turned, _, _)) and turned == piece
}

// These two give what Undo and Redo would bring back from the history.
fn Game.step_behind(self) -> Snapshot {
  var history = copy @history, snapshot = @snapshot()
  history.undo(edit snapshot)
  snapshot
}

fn Game.step_ahead(self) -> Snapshot {
  var history = copy @history, snapshot = @snapshot()
  history.redo(edit snapshot)
  snapshot
}

// The game has the snapshot's layout and its count of moves.
spec fn stands_at(game: Game, snapshot: Snapshot) -> Bool {
  game.board.poses() == snapshot.standing.poses and game.move_count == snapshot.standing.move_count
}

// Undo would put every panel, and the count of moves, back exactly as they were.
spec fn is_step_from(game: Game, before: Game) -> Bool {
  game.can_undo() and not game.can_redo() and game.step_behind() == before.snapshot()
}
