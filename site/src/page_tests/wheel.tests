// The mouse's wheel. test/wheel.mjs has the rolls that must begin at a chosen point.
import test_tabs { css, open_tab, wait }
import ./inspector { effort, has_ring, has_turned, heading, score }
import ./player { open_shift }

with test_tabs

test "the wheel turns the panel that's under the pointer" {
  tab = open_tab("/")
  before = heading(tab, "B")
  (amount, degrees) = each((-120.0, -15.0), (120.0, 15.0))
  tab.scroll_by(css("[data-panel=B]"), 0.0, amount)
  wait(1s)
  expect has_turned(tab, "B", before, degrees)
}

test "a right click or a sideways roll does nothing, and one event turns 15 degrees at most" {
  tab = open_shift("11 pm")
  tab.resize(1280, 800)
  (letter, dealt) = (css("[data-panel=A] .letter"), heading(tab, "A"))
  tab.right_click(letter)
  tab.scroll_by(letter, 120.0, 0.0)
  expect not has_ring(tab) and effort(tab) == "0 moves"
  tab.scroll_by(letter, 0.0, 600.0)
  expect has_turned(tab, "A", dealt, 15.0) and score(tab) == "12 tangles, 1 move"
  tab.scroll_by(letter, 0.0, -20.0)
  expect has_turned(tab, "A", dealt, 10.0) and score(tab) == "11 tangles, 1 move"
}
