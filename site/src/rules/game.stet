// A puzzle while it's being played, with its score and its history.
part proofs/games

import json { Json }
import extra/undo { History }
import ../boards/puzzle { Puzzle }
import ./bearing { Bearing }
import ./board { Board, is_wired_alike }
import ./hints
import ./moves { Move, Piece }
import ./offer { Offer }
import ./panel { Pose }
import ./tangles

const undo_limit = 1000

// How a game was left. It has no cords in it, so no saved data can rewire a board.
pub data Standing { poses: List<Pose>, move_count: Size, hint_count: Size }
Standing is Json

// What led to a layout. A Start over keeps the hints that it took off the count, for Undo.
type Cause = opening | move | start_over(hints_put_away: Size)

// One step of the history: how the game stood when it went on from there, and what had led there.
type Snapshot { standing: Standing, cause: Cause }
  claim if @cause is :start_over(_) { @standing.move_count == 0 }

// The small steps that make up the latest move. A turn may round a cluster's places, push it back
// from the edge or squeeze it, so each one is worked out afresh from the board that the run began
// on.
type Run = slides(Piece) | turns(piece: Piece, from: Board, degrees: Bearing)

fn Run.begin(board: Board, piece: Piece, move: Move) -> Run? {
  match move {
    :slide(_, _) => Run.slides(piece)
    :turn(degrees) => Run.turns(piece, board, bearing.wrap(degrees))
    :flip => none
  }
}

pub type Game {
  pub readonly puzzle: Puzzle,
  pub readonly board: Board,
  pub readonly move_count: Size = 0,
  // Undo doesn't take a hint off the count, since the player has seen it.
  pub readonly hint_count: Size = 0,
  // The hint that's being shown, and hasn't been taken yet.
  pub readonly offer: Offer? = none,
  history: History<Snapshot> = History<Snapshot>.new(max_steps: undo_limit),
  cause: Cause = :opening,
  run: Run? = none,
}
  // No call is ever unplugged: whatever is played, every cord is in the sockets that it began in.
  claim is_wired_alike(@board, @puzzle.start)
  claim every method { @puzzle == old @puzzle }
  // Nothing hides a hint, so a game that had one can't set a best score. Only starting over takes
  // any off the count, and it keeps them for Undo.
  claim every method { @hint_count + @hints_put_away() >= old @hint_count }
  claim every method except [start_over, redo] { @hint_count >= old @hint_count }
  claim every method except [show_hint, count_hints_of, start_over, undo, redo] {
    @hint_count == old @hint_count
  }
  // Apart from Undo and Redo, whatever adds no step leaves the history, with its hints, alone.
  claim every method except [undo, redo, restore] {
    is_step_from(self, old self) or (identical(@history, old @history) and @cause == old @cause)
  }
  claim if @cause is :start_over(_) { @move_count == 0 }
  // An offer has been counted, and never outlasts the layout that it was made for.
  claim if @offer is some(offer) { @hint_count > 0 and offer.before == @board }
  claim @history.max_steps == undo_limit
  claim if @run is not none { @history.can_undo() and not @history.can_redo() }
  claim if @run is some(:turns(piece, from, degrees)) {
    @board.poses() == moves.poses_after(from, piece, :turn(degrees))
  }

pub fn Game.new(take puzzle: Puzzle) -> Game {
  claim result.puzzle == puzzle and result.board == puzzle.start
  claim result.move_count == 0 and result.hint_count == 0 and result.has_nothing_to_lose()

  Game { board: copy puzzle.start, puzzle }
}

// A standing for some other number of panels is ignored.
pub fn Game.resume(take puzzle: Puzzle, standing: Standing) -> Game {
  claim result.puzzle == puzzle
  claim if standing.poses.size == puzzle.start.panels.size {
    result.standing() == standing
  } else {
    result.board == puzzle.start and result.move_count == 0 and result.hint_count == 0
  }

  if standing.poses.size != puzzle.start.panels.size { return Game(puzzle) }
  board = puzzle.start.arranged(standing.poses)
  Game { puzzle, board, move_count: standing.move_count, hint_count: standing.hint_count }
}

pub fn Game.standing(self) -> Standing {
  Standing { poses: @board.poses(), move_count: @move_count, hint_count: @hint_count }
}

// Any clear layout wins, and not only the one that the puzzle was made from.
pub fn Game.is_won(self) -> Bool {
  claim result == tangles.is_clear(@board)

  tangles.find(@board).is_empty()
}

// The board as it would be after the move, to show while something is being dragged.
pub fn Game.preview(self, piece: Piece, move: Move) -> Board {
  claim is_wired_alike(result, @puzzle.start)
  claim result.poses() == moves.poses_after(@board, piece, move)

  @board.arranged(moves.poses_after(@board, piece, move))
}

pub fn Game.play(edit self, piece: Piece, move: Move) {
  claim @board.poses() == moves.poses_after(old @board, piece, move)

  // Letting go of a drag gives just the board that was being shown.
  claim @board == (old self).preview(piece, move)
  claim @move_count == old @move_count + Int(@board != old @board)
  claim if @board == old @board { identical(self, old self) } else { is_step_from(self, old self) }

  _ = @advance(moves.poses_after(@board, piece, move))
}

// Plays one small step. A run of turns, or of slides, of the same piece counts as a single move.
pub fn Game.nudge(edit self, piece: Piece, move: Move) {
  // `turns_add_up` says where the later turns of a cluster's run put it.
  claim if moves.poses_after(old @board, piece, move) returns poses {
    @board.poses() == poses
      or (piece is :cluster(_) and move is :turn(_) and is_turning(old self, piece))
  }

  claim old @move_count <= @move_count <= old @move_count + 1

  // Undo takes back a whole run.
  claim if @move_count > old @move_count { is_step_from(self, old self) }
  claim if @move_count == old @move_count and @board != old @board {
    @can_undo() and @step_behind() == old @step_behind()
  }

  if move is :turn(step) and @run is some(:turns(turned, from, so_far)) and turned == piece {
    degrees = bearing.wrap(so_far + bearing.wrap(step))
    lay_out(moves.poses_after(from, piece, :turn(degrees)), edit @board, edit @offer)
    @run = Run.turns(piece, from, degrees)
  } else if move is :slide(_, _) and @run == Run.slides(piece) {
    lay_out(moves.poses_after(@board, piece, move), edit @board, edit @offer)
  } else {
    run = Run.begin(@board, piece, move)
    if @advance(moves.poses_after(@board, piece, move)) { @run = run }
  }
}

// Returns false, and counts no move, if nothing would change.
fn Game.advance(edit self, poses: [Pose]) -> Bool {
  if poses == @board.poses() { return false }
  @history.record(@snapshot())
  lay_out(poses, edit @board, edit @offer)
  (@move_count, @cause, @run) = (@move_count + 1, :move, none)
  true
}

// Any change to the layout withdraws the offer.
fn lay_out(poses: [Pose], edit board: Board, edit offer: Offer?) {
  if poses == board.poses() { return }
  board.arrange(poses)
  offer = none
}

// This moves nothing. The hint counts from now on, whether or not it's taken.
pub fn Game.show_hint(edit self) {
  claim (@offer is none) == tangles.is_clear(@board)
  claim @hint_count == old @hint_count + Int(old @offer is none and @offer is not none)
  claim identical(self, Game { ..old self, offer: @offer, hint_count: @hint_count })

  if @offer is not none { return }
  @offer = hints.suggest(@board, @puzzle.solution)
  if @offer is not none { @hint_count += 1 }
}

// Plays just what was shown, as one move.
pub fn Game.take_hint(edit self) {
  claim if old @offer is some(offer) {
    @board == offer.after
      and tangles.find(@board).size == offer.tangles_left
      and offer.tangles_left < tangles.find(old @board).size
      and @move_count == old @move_count + 1
      and is_step_from(self, old self)
  } else {
    identical(self, old self)
  }

  claim @offer is none

  offer = @offer else return
  _ = @advance(offer.after.poses())
}

pub fn Game.withdraw_offer(edit self) { @offer = none }

// Counts the hints that another tab has shown. Returns false, and changes nothing, if that tab has
// done anything else to the game.
pub fn Game.count_hints_of(edit self, standing: Standing) -> Bool {
  claim result == (@standing() == standing)
  claim identical(self, Game { ..old self, hint_count: @hint_count })

  is_same_game = standing.poses == @board.poses()
    and standing.move_count == @move_count
    and standing.hint_count >= @hint_count
  if is_same_game { @hint_count = standing.hint_count }
  is_same_game
}

// Gives a fresh game, as one step, even if no panel has to move.
pub fn Game.start_over(edit self) {
  claim @board == @puzzle.start and @move_count == 0 and @hint_count == 0
  claim @offer is none and @run is none and is_step_from(self, old self)
  claim @has_just_started_over() and @hints_put_away() == old @hint_count

  @history.record(@snapshot())
  @board = copy @puzzle.start
  @cause = :start_over(@hint_count)
  (@move_count, @hint_count, @offer, @run) = (0, 0, none, none)
}

pub fn Game.has_just_started_over(self) -> Bool { @cause is :start_over(_) }

// The hints that undoing the last step would put back on the count.
fn Game.hints_put_away(self) -> Size {
  if @cause is :start_over(hints) { hints } else { 0 }
}

pub fn Game.can_undo(self) -> Bool { @history.can_undo() }

pub fn Game.can_redo(self) -> Bool { @history.can_redo() }

pub fn Game.undo(edit self) {
  claim stands_at(self, old @step_behind()) and @cause == old @step_behind().cause
  claim if old @can_undo() { @can_redo() and @step_ahead() == old @snapshot() }
  claim if not old @can_undo() { identical(self, old self) }
  claim if old @can_undo() { @hint_count == old @hint_count + old @hints_put_away() }
  claim if old @move_count > 0 { @hint_count == old @hint_count }

  hints_put_away = @hints_put_away()
  var snapshot = @snapshot()
  if not @history.undo(edit snapshot) { return }
  @run = none
  @restore(snapshot)
  @hint_count += hints_put_away
}

pub fn Game.redo(edit self) {
  claim stands_at(self, old @step_ahead())
  claim if old @can_redo() { @can_undo() and @step_behind() == old @snapshot() }
  claim if not old @can_redo() { identical(self, old self) }
  claim if old @can_redo() { @hint_count + @hints_put_away() == old @hint_count }
  claim if @move_count > 0 { @hint_count == old @hint_count }

  var snapshot = @snapshot()
  if not @history.redo(edit snapshot) { return }
  @run = none
  @restore(snapshot)
  if @has_just_started_over() {
    // The fresh game keeps the hints that it had when it was undone, and the rest are put away.
    kept = snapshot.standing.hint_count
    @cause = :start_over(@hint_count - kept)
    (@hint_count, @offer) = (kept, none)
  }
}

// Start over is offered only if there's something on the counts for it to clear.
pub fn Game.has_moves_or_hints(self) -> Bool { @move_count > 0 or @hint_count > 0 }

// Another board may be dealt in place of such a game without asking. Dealing throws the history
// away, as Start over doesn't, so here it isn't enough that the counts are 0.
pub fn Game.has_nothing_to_lose(self) -> Bool {
  not @has_moves_or_hints() and not @can_undo() and not @can_redo()
}

fn Game.snapshot(self) -> Snapshot {
  claim stands_at(self, result) and result.cause == @cause

  Snapshot { standing: @standing(), cause: @cause }
}

// This leaves the count of hints to Undo and Redo.
fn Game.restore(edit self, snapshot: Snapshot) {
  proved require @run is none

  lay_out(snapshot.standing.poses, edit @board, edit @offer)
  (@move_count, @cause) = (snapshot.standing.move_count, snapshot.cause)
}
