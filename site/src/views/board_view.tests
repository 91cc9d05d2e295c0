// The test browser has no pen.
test "a pen is taken for a finger, and a mouse isn't" {
  mouse = PointerEvent { x: 90.0, y: 50.0, width: 400.0 }
  finger = pointer_of(PointerEvent { ..mouse, touch: true })
  expect pointer_of(PointerEvent { ..mouse, pen: true }) == finger and pointer_of(mouse) != finger
}
