// The player's hand: which piece is picked, and what the pointer and the wheel are doing to it.
import ../rules/geometry { Point }
import ../rules/gesture { Grip }
import ../rules/moves { Piece }
import ../rules/presses { Pointer, Presses }
import ../rules/screen { Pixel }
import ../rules/selection { Selection }
import ./glide
import ./play
import ./saving

// A newcomer finds a panel already picked, so that its ring and the buttons are there to be seen.
var picked = Selection(if saving.is_empty { Piece.panel(1) } else { none })
pub live selected = @picked.piece

// The cluster that's selected, or that the selected panel is in.
pub live selected_cluster: Piece? = if @selected is some(piece) {
  play.hanging.first_where(it => it.members.has(piece.first_panel())).map(it => Piece.cluster(it))
} else {
  none
}

// A piece is held from the moment that it's pressed, and dragged once the pointer has moved off.
var pressing = Presses()
pub live held = @pressing.held()
pub live drag = @pressing.drag()
pub live is_dragging = @drag is not none

// A piece that's held stays picked.
pub fn select(piece: Piece?) {
  if @held is none { @picked.pick(piece) }
}

fn grip_at(point: Point) -> Grip? { gesture.grip_at(point, play.shown, play.hanging, @selected) }

pub fn press(pointer: Pointer) {
  // A pointer that goes down again must have been lifted unheard.
  cancel(pointer.id)
  grip = grip_at(pointer.point)
  select(grip.map(it => it.piece()))
  @pressing.press(pointer, grip, play.game.board)
}

pub fn drag_to(pointer: Pointer) {
  // A mouse that only hovers changes no var, so that nothing is worked out again.
  if not @pressing.is_down(pointer.id) { return }
  @pressing.follow(pointer)
  if @is_dragging { play.withdraw_offer() }
}

pub fn release(pointer: Pointer) {
  (piece, move) = @pressing.release(pointer) else return
  if move is :flip { play.flip(piece) } else { play.drop(piece, move) }
}

pub fn double_click(point: Point) {
  if @pressing.could_be_double_click() and grip_at(point) is some(:body(piece)) { play.flip(piece) }
}

// The browser has taken this pointer away.
pub fn cancel(pointer_id: Int) {
  if @pressing.is_held_by(pointer_id) { put_back() }
}

// Gives up the piece that's held, which may uncover a win.
pub fn put_back() {
  if @is_dragging { glide.start(play.outlines) }
  @pressing.give_up()
  play.settle()
}

// For when the game is replaced under the hand.
pub fn empty() { @pressing.forget_pieces() }

// Turns the piece that this roll of the wheel began on, or returns false if it began on none.
// `point` is none off the board. During a drag, a roll anywhere on it takes the piece that's held.
pub fn roll(pixel: Pixel, point: Point?, degrees: Int) -> Bool {
  grip = if point is some(place) { @held else grip_at(place) } else { none }
  piece = @picked.notch(pixel, grip.map(it => it.piece())) else return false
  play.nudge(piece, :turn(degrees))
  true
}

pub fn follow_mouse(pixel: Pixel) { @picked.follow(pixel) }
