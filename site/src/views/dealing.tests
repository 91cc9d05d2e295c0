// When dealing a new overtime board asks first.
import test_tabs { BrowserTab, css, wait }
import ../page_tests/inspector { effort, outlines, shows_back }
import ../page_tests/player { focus_panel, open_shift, win_by_hints }

with test_tabs

fn expect_question(tab: BrowserTab, traffic: Str, answer: Str) {
  tab.click(traffic)
  expect tab.is_visible("Give up this board?")
  tab.click(answer)
}

fn expect_no_question(tab: BrowserTab, traffic: Str) {
  before = outlines(tab)
  tab.click(traffic)
  expect tab.count(css("dialog[open]")) == 0 and outlines(tab) != before
}

test "dealing asks while Undo or Redo could bring something back, and saying no keeps it" {
  tab = open_shift("Extra")
  was_back = shows_back(tab, "A")
  focus_panel(tab, "A")
  for label in ["Flip", "Start over"] { tab.click(label) }
  expect_question(tab, "Busy", "Cancel")
  tab.click("Undo")
  wait(1s)
  expect shows_back(tab, "A") != was_back and effort(tab) == "1 move"
  tab.click("Undo")
  expect effort(tab) == "0 moves"
  expect_question(tab, "Busy", "Cancel")
  tab.click("Redo")
  wait(1s)
  expect shows_back(tab, "A") != was_back and effort(tab) == "1 move"
  tab.click("Start over")
  expect_question(tab, "Busy", "Yes, deal another")
  expect tab.is_visible("Busy overtime") and effort(tab) == "0 moves" and tab.is_disabled("Undo")
}

test "dealing doesn't ask on a fresh or a won board, but does on a win that was started over" {
  set_time_limit(120s)
  tab = open_shift("Extra")
  expect_no_question(tab, "Quiet")
  win_by_hints(tab)
  expect_no_question(tab, "Quiet")
  win_by_hints(tab)
  tab.click("Start over")
  expect_question(tab, "Quiet", "Cancel")
  tab.reload()
  expect_no_question(tab, "Quiet")
}

test "saying no, by the button or by Escape, leaves the offer, the selection and the save alone" {
  tab = open_shift("Extra")
  focus_panel(tab, "A")
  for label in ["Flip", "Undo", "Hint"] { tab.click(label) }
  wait(1s)
  (shown, saved) = (tab.screen(), tab.stored(:local, "logbook"))
  tab.click("Busy")
  each(tab.click("Cancel"), tab.press("escape"))
  wait(1s)
  expect tab.screen() == shown and tab.stored(:local, "logbook") == saved
}
