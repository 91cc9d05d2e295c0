// The game that's on the page.
import storage
import ../boards/jobs { Job, Traffic }
import ../rules/chatter
import ../rules/clusters
import ../rules/flips
import ../rules/game { Game }
import ../rules/geometry { Point }
import ../rules/gesture { Grip }
import ../rules/logbook { Logbook }
import ../rules/moves { Move, Piece }
import ../rules/presses { Pointer, Presses }
import ../rules/scene
import ../rules/screen { Pixel }
import ../rules/selection { Selection }
import ../rules/tangles
import ./glide
import ./listening
import ./sound

live saved = storage.slot("logbook", Logbook {}, on.outside_change: catch_up())
pub live logbook = @saved.value

pub var job = @saved.value.current
pub var game = resume(@job, @saved.value)

// A newcomer finds a panel already picked, so that its ring and the buttons are there to be seen.
var picked = Selection(if @saved.found is none { Piece.panel(1) } else { none })
pub live selected = @picked.piece
var pressing = Presses()
pub live held = @pressing.held()
live drag = @pressing.drag()

// The advice on flips opens with an offer, and outlasts it.
var is_advising = false
pub live advice: List<Size>? = if @is_advising { flips.needed(@game.board) } else { none }

// The tangles as they were after the last move or drag.
var announced = tangles.find(@game.board)

// This changes only with the puzzle, so what's worked out from the wiring isn't redone at each
// move.
live start = @game.puzzle.start
pub live hanging = clusters.find(@start)
live calls = @job.calls()

// The board as it's drawn and counted, which includes the drag that's under way.
pub live shown = if @drag is some((piece, move)) { @game.preview(piece, move) } else { @game.board }

pub live outlines = glide.toward(scene.outlines(@shown))
pub live found = tangles.find(@shown)
pub live heard = List.filled_by(@shown.cords.size, i => chatter.listen(@calls[i], i, @found))

pub live is_dragging = @drag is not none

// A win waits for the hand to let go.
pub live is_won = not @is_dragging and @game.is_won()

// The cluster that's selected, or that the selected panel is in.
pub live selected_cluster: Piece? = if @selected is some(piece) {
  @hanging.first_where(it => it.members.has(piece.first_panel())).map(it => Piece.cluster(it))
} else {
  none
}

fn resume(job: Job, book: Logbook) -> Game {
  if book.entry(job) is some(entry) {
    Game.resume(job.deal(), entry.standing)
  } else {
    Game(job.deal())
  }
}

// Every change to the game goes through here, so that each one is saved.
fn change(make_change: fn(edit Game)) {
  make_change(edit @game)
  settle()
}

// The same, for a change that would look like a jump unless it were animated.
fn change_smoothly(make_change: fn(edit Game)) {
  glide.start(@outlines)
  sound.play(:knock)
  change(make_change)
}

// A key can change the layout that's hidden under a drag, so the calls that have come clear are
// announced only once the drag is over.
fn settle() {
  save()
  if @is_dragging { return }
  if @is_won { @is_advising = false }
  listening.notice(@announced, @found)
  @announced = @found
}

fn save() {
  (current, standing, is_clear) = (@job, @game.standing(), @is_won)
  @saved.change(it => it.write(current, standing, is_clear))
}

// A key can clear the layout that's under a drag, which becomes a win if the page is reloaded.
task save_late_win {
  if @is_won { save() }
}

pub fn open(job: Job) {
  load(job)
  save()
}

fn load(job: Job) {
  glide.finish()
  listening.forget()
  if job != @job { @picked.pick(none) }
  @pressing.forget_pieces()
  (@job, @game) = (job, resume(job, @logbook))
  (@announced, @is_advising) = (@found, false)
}

// Takes in what another tab has done to this board, or the overtime board that it dealt in its
// place, so that the next move here doesn't save over it. This saves nothing, since the other tab
// may have moved again by now.
fn catch_up() {
  // The moves that couldn't be saved are nowhere else.
  if @saved.has_failed { return }
  latest = if @job is :overtime(_, _) { @logbook.overtime() else @job } else { @job }
  entry = @logbook.entry(latest) else return
  if latest == @job and @game.count_hints_of(entry.standing) { return }
  (was_advising, hints_before) = (@is_advising and latest == @job, @game.hint_count)
  load(latest)

  // Only starting over lowers the count of hints.
  @is_advising = was_advising and @game.hint_count >= hints_before and not @is_won
}

// A tab that the browser has frozen doesn't hear of the others' saves.
task catch_up_on_return {
  loop {
    await Window.wait_for(["visibilitychange"])
    @saved.read_again()
  }
}

// Goes back to the last overtime board, if there was one.
pub fn open_overtime() {
  if @logbook.overtime() is some(last) { open(last) } else { deal_overtime(:quiet) }
}

pub fn deal_overtime(traffic: Traffic) { open(:overtime(traffic, u32.wrap(Random.below(1 << 32)))) }

pub fn start_over() {
  clear_desk()
  change_smoothly(it => it.start_over())
}

// A fresh game has nothing picked or held, and no advice.
fn clear_desk() {
  @picked.pick(none)
  @pressing.forget_pieces()
  @is_advising = false
}

pub fn select(piece: Piece?) {
  if @held is none { @picked.pick(piece) }
}

fn grip_at(point: Point) -> Grip? { gesture.grip_at(point, @shown, @hanging, @selected) }

pub fn press(pointer: Pointer) {
  // A pointer that goes down again must have been lifted unheard.
  cancel_drag(pointer.id)
  grip = grip_at(pointer.point)
  select(grip.map(it => it.piece()))
  @pressing.press(pointer, grip, @game.board)
}

pub fn drag_to(pointer: Pointer) {
  @pressing.follow(pointer)
  if @is_dragging and @game.offer is not none { @game.withdraw_offer() }
}

pub fn release(pointer: Pointer) {
  (piece, move) = @pressing.release(pointer) else return
  if move is :flip { flip(piece) } else { change(it => it.play(piece, move)) }
}

pub fn double_click(point: Point) {
  if @pressing.could_be_double_click() and grip_at(point) is some(:body(piece)) { flip(piece) }
}

// Puts back whatever the pointer was holding.
pub fn cancel_drag(pointer_id: Int) {
  if @pressing.is_held_by(pointer_id) { let_go() }
}

// Gives up the drag, which may uncover a win, or else the hint, or else the selection.
pub fn let_go() {
  if @is_dragging { glide.start(@outlines) }
  if @held is not none {
    @pressing.give_up()
    settle()
  } else if @is_advising {
    close_hint()
  } else {
    @picked.pick(none)
  }
}

pub fn flip(piece: Piece) { change_smoothly(it => it.play(piece, :flip)) }

// Slides or turns the selected piece by one small step.
pub fn nudge(move: Move) {
  piece = @selected else return
  change(it => it.nudge(piece, move))
}

// Turns the piece that this roll of the wheel began on, or returns false if it began on none.
// `point` is none off the board. During a drag, a roll anywhere on it takes the piece that's held.
pub fn roll(pixel: Pixel, point: Point?, degrees: Int) -> Bool {
  grip = if point is some(place) { @held else grip_at(place) } else { none }
  piece = @picked.notch(pixel, grip.map(it => it.piece())) else return false
  change(it => it.nudge(piece, :turn(degrees)))
  true
}

pub fn follow_mouse(pixel: Pixel) { @picked.follow(pixel) }

pub fn undo() { change_smoothly(it => it.undo()) }

pub fn redo() {
  change_smoothly(it => it.redo())
  if @game.has_just_started_over() { clear_desk() }
}

// The first press shows an offer, and the second takes it.
pub fn hint() {
  if @game.offer is none {
    @is_advising = true
    change(it => it.show_hint())
  } else {
    change_smoothly(it => it.take_hint())
  }
}

pub fn close_hint() {
  @game.withdraw_offer()
  @is_advising = false
}
