import test_tabs { open_tab, wait }
import ../page_tests/inspector { center, corners }
import ../page_tests/player { focus_panel }

with test_tabs

test "a flip passes through the panel's edge, and a second flip on the way brings it back" {
  tab = open_tab("/")
  (start, (middle, _)) = (corners(tab, "B"), center(tab, "B"))
  focus_panel(tab, "B")
  tab.press("f")
  wait(200ms)
  expect corners(tab, "B").all(corner => (corner.0 - middle).abs() < 60.0)
  tab.press("f")
  wait(1s)
  expect corners(tab, "B") == start
}

test "with reduced motion, a flip is over at once" {
  tab = open_tab("/")
  tab.set_reduced_motion(true)
  (start, (middle, _)) = (corners(tab, "B"), center(tab, "B"))
  focus_panel(tab, "B")
  tab.press("f")
  expect corners(tab, "B") == start.map(corner => (2.0 * middle - corner.0, corner.1))
}
