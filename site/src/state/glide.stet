// After a jump, such as a flip or an undo, the drawing takes a moment to catch up with the game.
// Each corner goes straight to its new place, which makes a mirrored panel look turned over.
import ../rules/scene { Outline }

const duration_ms = 380.0

var origin: List<Outline> = []
var progress = 1.0

pub live is_gliding = @progress < 1.0

// Call this with what's drawn now, just before changing the board.
pub action start(drawn: List<Outline>) {
  restart if running

  if Window.matches_media("(prefers-reduced-motion: reduce)") {
    @progress = 1.0
    return
  }

  (@origin, @progress) = (drawn, 0.0)
  began = await Window.next_frame()
  while @progress < 1.0 {
    now = await Window.next_frame()
    @progress = min((now - began) / duration_ms, 1.0)
  }
}

pub fn finish() {
  start.stop()
  @progress = 1.0
}

// The outlines to draw, on the way to these.
pub fn toward(goal: [Outline]) -> List<Outline> {
  if not @is_gliding { return goal }
  eased = @progress * @progress * (3.0 - 2.0 * @progress)
  List.filled_by(goal.size, i => @origin[i].toward(goal[i], eased))
}
