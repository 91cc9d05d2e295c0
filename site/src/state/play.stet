// The game that's on the page, and what's drawn and counted from it.
//
// Whatever is played here goes through `change`, which saves it. Three functions alter the game and
// must not save: `withdraw_offer`, `count_hints_of` and `load`.
import ../boards/jobs { Job, Traffic }
import ../rules/chatter
import ../rules/clusters
import ../rules/game { Game, Standing }
import ../rules/moves { Move, Piece }
import ../rules/scene
import ../rules/tangles
import ./glide
import ./hand
import ./hinting
import ./listening
import ./saving
import ./sound

pub var job = saving.logbook.current
pub var game = saving.resume(@job)

// The tangles as they were after the last move or drag.
var announced = tangles.find(@game.board)

// This changes only with the puzzle, so what's worked out from the wiring isn't redone at each
// move.
live start = @game.puzzle.start
pub live hanging = clusters.find(@start)
live calls = @job.calls()

// The board as it's drawn and counted, which includes the drag that's under way.
pub live shown = if hand.drag is some((piece, move)) {
  @game.preview(piece, move)
} else {
  @game.board
}

pub live outlines = glide.toward(scene.outlines(@shown))
pub live found = tangles.find(@shown)
pub live heard = List.filled_by(@shown.cords.size, i => chatter.listen(@calls[i], i, @found))

// A win waits for the hand to let go.
pub live is_won = not hand.is_dragging and @game.is_won()

fn change(make_change: fn(edit Game)) {
  make_change(edit @game)
  settle()
}

// The same, for a change that would look like a jump unless it were animated.
fn change_smoothly(make_change: fn(edit Game)) {
  glide.start(@outlines)
  sound.play(:knock)
  change(make_change)
}

// This follows every change, and every drag that's given up. A key can change the layout that's
// hidden under a drag, so the calls that have come clear are announced only once the drag is over.
pub fn settle() {
  saving.save()
  if hand.is_dragging { return }
  if @is_won { hinting.close_advice() }
  listening.notice(@announced, @found)
  @announced = @found
}

// Plays a drag that has been let go.
pub fn drop(piece: Piece, move: Move) { change(it => it.play(piece, move)) }

pub fn flip(piece: Piece) { change_smoothly(it => it.play(piece, :flip)) }

// Slides or turns a piece by one small step.
pub fn nudge(piece: Piece, move: Move) { change(it => it.nudge(piece, move)) }

pub fn show_hint() { change(it => it.show_hint()) }

pub fn take_hint() { change_smoothly(it => it.take_hint()) }

pub fn undo() { change_smoothly(it => it.undo()) }

pub fn redo() {
  change_smoothly(it => it.redo())
  if @game.has_just_started_over() { clear_desk() }
}

pub fn start_over() {
  clear_desk()
  change_smoothly(it => it.start_over())
}

// An offer isn't part of a save.
pub fn withdraw_offer() {
  if @game.offer is not none { @game.withdraw_offer() }
}

// Another tab has saved these hints already. Returns false if it has done more than show hints.
pub fn count_hints_of(standing: Standing) -> Bool { @game.count_hints_of(standing) }

// Takes up a board as it was last saved, with no history.
pub fn load(job: Job) {
  glide.finish()
  listening.forget()
  clear_desk(keeps_selection: job == @job)
  (@job, @game) = (job, saving.resume(job))
  @announced = @found
}

// What was held, picked or advised belonged to the game that's being left.
fn clear_desk(keeps_selection: Bool = false) {
  hand.empty()
  if not keeps_selection { hand.select(none) }
  hinting.close_advice()
}

// Goes to a board, which becomes the one that a reload opens.
pub fn open(job: Job) {
  load(job)
  saving.save()
}

// Goes back to the last overtime board, if there was one.
pub fn open_overtime() {
  if saving.logbook.overtime() is some(last) { open(last) } else { deal_overtime(:quiet) }
}

pub fn deal_overtime(traffic: Traffic) { open(:overtime(traffic, u32.wrap(Random.below(1 << 32)))) }
