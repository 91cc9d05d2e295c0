// The mouse's wheel. test/wheel.mjs has the rolls that must begin at a chosen point.
import test_tabs { css, open_tab, wait }
import ./inspector { has_turned, heading }

with test_tabs

test "the wheel turns the panel that's under the pointer" {
  tab = open_tab("/")
  before = heading(tab, "B")
  (amount, degrees) = each((-120.0, -15.0), (120.0, 15.0))
  tab.scroll_by(css("[data-panel=B]"), 0.0, amount)
  wait(1s)
  expect has_turned(tab, "B", before, degrees)
}
