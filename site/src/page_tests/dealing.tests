// Dealing a new overtime board, and when it asks first.
import test_tabs { BrowserTab, css, open_tab, wait }
import ./inspector { corners, effort, expect_honest_figures, layout, outlines, shows_back }
import ./player { flip, focus_panel, open_shift, win_by_hints }

with test_tabs

fn expect_question(tab: BrowserTab, traffic: Str, answer: Str) {
  tab.click(traffic)
  expect tab.is_visible("Give up this board?")
  tab.click(answer)
}

fn expect_no_question(tab: BrowserTab, traffic: Str) {
  before = outlines(tab)
  tab.click(traffic)
  expect tab.count(css("dialog[open]")) == 0 and outlines(tab) != before
}

test "dealing asks while Undo or Redo could bring something back, and saying no keeps it" {
  tab = open_shift("Extra")
  was_back = shows_back(tab, "A")
  focus_panel(tab, "A")
  for label in ["Flip", "Start over"] { tab.click(label) }
  expect_question(tab, "Busy", "Cancel")
  tab.click("Undo")
  wait(1s)
  expect shows_back(tab, "A") != was_back and effort(tab) == "1 move"
  tab.click("Undo")
  expect effort(tab) == "0 moves"
  expect_question(tab, "Busy", "Cancel")
  tab.click("Redo")
  wait(1s)
  expect shows_back(tab, "A") != was_back and effort(tab) == "1 move"
  tab.click("Start over")
  expect_question(tab, "Busy", "Yes, deal another")
  expect tab.is_visible("Busy overtime") and effort(tab) == "0 moves" and tab.is_disabled("Undo")
}

test "dealing doesn't ask on a fresh or a won board, but does on a win that was started over" {
  set_time_limit(120s)
  tab = open_shift("Extra")
  expect_no_question(tab, "Quiet")
  win_by_hints(tab)
  expect_no_question(tab, "Quiet")
  win_by_hints(tab)
  tab.click("Start over")
  expect_question(tab, "Quiet", "Cancel")
  tab.reload()
  expect_no_question(tab, "Quiet")
}

test "saying no, by the button or by Escape, leaves the offer, the selection and the save alone" {
  tab = open_shift("Extra")
  focus_panel(tab, "A")
  for label in ["Flip", "Undo", "Hint"] { tab.click(label) }
  wait(1s)
  (shown, saved) = (tab.screen(), tab.stored(:local, "logbook"))
  tab.click("Busy")
  each(tab.click("Cancel"), tab.press("escape"))
  wait(1s)
  expect tab.screen() == shown and tab.stored(:local, "logbook") == saved
}

test "overtime deals new boards of three sizes, and asks before it throws work away" {
  tab = open_tab("/")
  tab.click("Extra")
  first = corners(tab, "A")
  tab.click("Quiet")
  expect tab.count(css(".panel")) == 6 and corners(tab, "A") != first
  tab.click("Busy")
  expect tab.count(css(".panel")) == 8 and tab.is_visible("Busy overtime")
  tab.click("Hint")
  tab.click("Frantic")
  tab.press("h")
  tab.click("Cancel")
  expect tab.is_visible("Busy overtime") and effort(tab) == "0 moves, 1 hint"
  tab.click("Frantic")
  expect tab.count(css(".panel")) == 8
  tab.click("Yes, deal another")
  expect tab.count(css(".panel")) == 12 and tab.count(css(".call")) == 18
  expect_honest_figures(tab)
}

test "an overtime board's Start over can be undone, but dealing another asks, and can't be" {
  tab = open_shift("Extra")
  flip(tab, ["A"])
  flipped = layout(tab)
  for label in ["Start over", "Undo"] { tab.click(label) }
  expect layout(tab) == flipped and effort(tab) == "1 move"
  tab.click("Busy")
  expect tab.count(css("dialog[open]")) == 1 and tab.is_visible("Give up this board?")
  tab.click("Yes, deal another")
  expect tab.is_visible("Busy overtime") and effort(tab) == "0 moves"
  expect tab.is_disabled("Undo") and tab.is_disabled("Redo")
}
