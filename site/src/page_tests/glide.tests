// The animation that follows a jump.
import test_tabs { css, open_tab, wait }
import ./inspector { center, corners, expect_honest_figures }
import ./player { focus_panel }

with test_tabs

test "a flip passes through the panel's edge, and a second flip on the way brings it back" {
  tab = open_tab("/")
  (start, (middle, _)) = (corners(tab, "B"), center(tab, "B"))
  focus_panel(tab, "B")
  tab.press("f")
  wait(200ms)
  expect corners(tab, "B").all(corner => (corner.0 - middle).abs() < 60.0)
  tab.press("f")
  wait(1s)
  expect corners(tab, "B") == start
}

test "with reduced motion, a flip is over at once" {
  tab = open_tab("/")
  tab.set_reduced_motion(true)
  (start, (middle, _)) = (corners(tab, "B"), center(tab, "B"))
  focus_panel(tab, "B")
  tab.press("f")
  expect corners(tab, "B") == start.map(corner => (2.0 * middle - corner.0, corner.1))
}

test "the shift can be changed in the middle of a flip" {
  tab = open_tab("/")
  focus_panel(tab, "A")
  tab.press("f")
  wait(100ms)
  tab.click("6 am")
  expect tab.count(css(".panel")) == 12
  expect_honest_figures(tab)
}
