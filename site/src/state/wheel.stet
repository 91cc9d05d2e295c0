// The mouse's wheel. The whole page listens, since a roll can begin off the board, or stray off it.
import page
import ../rules/moves { turn_step }
import ../rules/screen { Pixel }
import ./events
import ./hand

// A notch of a mouse's wheel is one step, and a trackpad's small amounts turn a degree at a time.
// A roll that begins away from the pieces scrolls the page as usual.
pub fn roll(event: PointerEvent) {
  if event.ctrl or event.dy == 0.0 or page.exists("dialog[open]") { return }
  size = (event.dy.abs() / 4.0).ceil().to_int_clamped(1, turn_step)
  degrees = if event.dy > 0.0 { size } else { -size }
  if hand.roll(pixel_of(event), events.point_under(event), degrees) { event.prevent_default() }
}

pub fn follow_mouse(event: PointerEvent) {
  if not event.touch { hand.follow_mouse(pixel_of(event)) }
}

// A browser gives the wheel's place in whole pixels, but a move's in fractions.
fn pixel_of(event: PointerEvent) -> Pixel {
  Pixel { x: event.client_x.floor(), y: event.client_y.floor() }
}
