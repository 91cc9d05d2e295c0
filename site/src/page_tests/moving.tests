// Picking, sliding, turning and flipping one panel, and undoing it.
import test_tabs { css, open_tab, wait }
import ./inspector {
  board, center, corners, effort, expect_honest_figures, has_turned, heading, is_close, shows_back,
}
import ./player { focus_panel, pick, pull }

with test_tabs

test "the buttons wait for a panel, and then turn and flip it" {
  tab = open_tab("/")
  tab.press("escape")
  expect tab.is_disabled("Flip") and tab.is_disabled("Turn left") and tab.is_disabled("Undo")
  (before, was_back) = (heading(tab, "C"), shows_back(tab, "C"))
  focus_panel(tab, "C")
  for label in ["Turn right", "Turn right", "Turn right", "Turn left"] { tab.click(label) }
  wait(1s)
  expect has_turned(tab, "C", before, 30.0) and effort(tab) == "1 move"
  tab.click("Flip")
  wait(1s)
  expect shows_back(tab, "C") != was_back and effort(tab) == "2 moves"
  expect_honest_figures(tab)
}

test "the keys slide, turn and flip, and undo takes each of those back" {
  tab = open_tab("/")
  ((x, y), start, before) = (center(tab, "A"), corners(tab, "A"), heading(tab, "A"))
  focus_panel(tab, "A")
  for key in ["right", "right", "right", "left", "up", "up", "down", "e", "q", "q"] {
    tab.press(key)
  }

  wait(1s)
  expect center(tab, "A") == (x + 50.0, y - 25.0) and has_turned(tab, "A", before, -15.0)
  tab.press("f")
  wait(1s)
  played = corners(tab, "A")
  expect effort(tab) == "3 moves"
  for _ in 0..4 { tab.press("ctrl+z") }
  wait(1s)
  expect corners(tab, "A") == start and effort(tab) == "0 moves"
  for _ in 0..3 { tab.click("Redo") }
  wait(1s)
  expect corners(tab, "A") == played and tab.is_disabled("Redo")
}

test "Escape puts back a panel that's being dragged, and counts no move" {
  tab = open_tab("/")
  start = center(tab, "A")
  pull(tab, start, (1000.0, 1000.0))
  tab.press("h")
  tab.press("escape")
  tab.pointer_up()
  wait(1s)
  expect center(tab, "A") == start and effort(tab) == "0 moves"
}

test "a panel can be flipped in the middle of a drag" {
  tab = open_tab("/")
  was_back = shows_back(tab, "A")
  pull(tab, center(tab, "A"), (-50.0, -50.0))
  tab.press("f")
  tab.pointer_up()
  wait(1s)
  expect center(tab, "A") == (200.0, 200.0) and shows_back(tab, "A") != was_back
}

test "the count follows a panel while it's dragged, and the panel stays where it's dropped" {
  tab = open_tab("/")
  before = tab.texts(css(".meter li"))
  pull(tab, center(tab, "A"), (1750.0, 300.0))
  expect tab.texts(css(".meter li")) != before
  expect_honest_figures(tab)
  tab.point_at(css(board), 1000.0, 1010.0)
  expect_honest_figures(tab)
  tab.pointer_up()
  tab.point_at(css(board), 100.0, 100.0)
  expect is_close(center(tab, "A"), (1000.0, 1010.0))
}

test "a panel can't be dragged off the board" {
  tab = open_tab("/")
  pull(tab, center(tab, "A"), (-300.0, 2100.0))
  tab.pointer_up()
  expect center(tab, "A") == (200.0, 1800.0)
}

test "a click selects a panel, its ring turns it, and a click on nothing lets it go" {
  tab = open_tab("/")
  ((x, y), before) = (center(tab, "B"), heading(tab, "B"))
  tab.press("escape")
  expect tab.count(css(".ring")) == 0
  pick(tab, "B")
  expect tab.count(css(".ring")) == 1
  pull(tab, (x + 230.0, y), (x, y + 400.0))
  tab.pointer_up()
  expect center(tab, "B") == (x, y) and has_turned(tab, "B", before, 90.0)
  expect_honest_figures(tab)
  pull(tab, (60.0, 60.0), (60.0, 60.0))
  expect tab.count(css(".ring")) == 0
}

test "a drag whose pointer is taken away is put back" {
  tab = open_tab("/")
  start = center(tab, "A")
  pull(tab, start, (1000.0, 1000.0))
  tab.fire_event(css(board), "lostpointercapture")
  tab.pointer_up()
  wait(1s)
  expect center(tab, "A") == start
}
