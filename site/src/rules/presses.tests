import ./geometry { Coordinate }
import ./helpers { twisted_ladder }

// This board is 500 pixels wide.
fn mouse(x: Coordinate, y: Coordinate) -> Pointer {
  Pointer {
    id: 1,
    is_touch: false,
    point: Point { x, y },
    pixel: Pixel { x: F64(x) / 4.0, y: F64(y) / 4.0 },
    time_ms: 0.0,
  }
}

fn finger(id: Int, time_ms: F64) -> Pointer {
  Pointer { ..mouse(500, 600), id, is_touch: true, time_ms }
}

fn pressing(pointer: Pointer, grip: Grip) -> Presses {
  var presses = Presses()
  presses.press(pointer, grip, twisted_ladder())
  presses
}

test "a wobble is still a click, but a drag that comes back is still a drag" {
  var presses = pressing(mouse(500, 600), :body(:panel(0)))
  presses.follow(mouse(508, 595))
  expect presses.drag() is none
  presses.follow(mouse(600, 550))
  expect presses.drag() == (Piece.panel(0), Move.slide(100, -50))
  presses.follow(mouse(503, 600))
  expect presses.drag() == (Piece.panel(0), Move.slide(3, 0))
}

test "the ring turns a panel as far as the pointer has gone round it" {
  var presses = pressing(mouse(650, 600), :ring(:panel(0)))
  presses.follow(mouse(500, 1500))
  expect presses.drag() == (Piece.panel(0), Move.turn(90))
}

test "a second finger that comes down during a tap takes nothing, and doesn't spoil a double tap" {
  var presses = pressing(finger(1, 0.0), :body(:panel(0)))
  presses.press(finger(2, 10.0), Grip.body(:panel(1)), twisted_ladder())
  expect presses.held() == Grip.body(:panel(0))
  expect presses.release(finger(1, 50.0)) is none and presses.held() is none
  expect presses.release(finger(2, 60.0)) is none
  presses.press(finger(3, 100.0), Grip.body(:panel(0)), twisted_ladder())
  expect presses.release(finger(3, 150.0)) == (Piece.panel(0), Move.flip)
}
