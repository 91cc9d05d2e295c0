// Where the browser's pointer events happen, on the board and on the screen.
import page
import ../rules/geometry { Point }
import ../rules/panel { board_size }
import ../rules/presses { Pointer }
import ../rules/screen { Pixel }

// This is for an event that the board itself hears, which is measured from the board's corner. Its
// point may be off the board, since a drag is followed anywhere.
pub fn pointer_of(event: PointerEvent) -> Pointer {
  Pointer {
    id: event.id,
    is_touch: event.touch or event.pen,
    point: point_at(event.x, event.y, event.width),
    pixel: Pixel { x: event.client_x, y: event.client_y },
    time_ms: event.time_stamp,
  }
}

// This is for an event that the whole page hears, such as the wheel's, so it has to ask where the
// board is. It's none off the board.
pub fn point_under(event: PointerEvent) -> Point? {
  board = try page.rect("#board")
  (x, y) = (event.client_x - board.x, event.client_y - board.y)
  if not (0.0 <= x <= board.width and 0.0 <= y <= board.height) { return none }
  point_at(x, y, board.width)
}

// Takes pixels from the corner of a board that's drawn `width` pixels wide.
fn point_at(x: F64, y: F64, width: F64) -> Point {
  scale = F64(board_size) / width
  Point.nearest(x * scale, y * scale)
}
