import test_tabs { css, open_tab, wait }
import ../page_tests/inspector {
  center, corners, effort, expect_honest_figures, has_turned, heading, shows_back,
}
import ../page_tests/player { focus_panel, follow_hint, pull }

with test_tabs

test "the buttons wait for a panel, and then turn and flip it" {
  tab = open_tab("/")
  tab.press("escape")
  expect tab.is_disabled("Flip") and tab.is_disabled("Turn left") and tab.is_disabled("Undo")
  (before, was_back) = (heading(tab, "C"), shows_back(tab, "C"))
  focus_panel(tab, "C")
  for label in ["Turn right", "Turn right", "Turn right", "Turn left"] { tab.click(label) }
  wait(1s)
  expect has_turned(tab, "C", before, 30.0) and effort(tab) == "1 move"
  tab.click("Flip")
  wait(1s)
  expect shows_back(tab, "C") != was_back and effort(tab) == "2 moves"
  expect_honest_figures(tab)
}

test "the keys slide, turn and flip, and undo takes each of those back" {
  tab = open_tab("/")
  ((x, y), start, before) = (center(tab, "A"), corners(tab, "A"), heading(tab, "A"))
  focus_panel(tab, "A")
  for key in ["right", "right", "right", "left", "up", "up", "down", "e", "q", "q"] {
    tab.press(key)
  }

  wait(1s)
  expect center(tab, "A") == (x + 50.0, y - 25.0) and has_turned(tab, "A", before, -15.0)
  tab.press("f")
  wait(1s)
  played = corners(tab, "A")
  expect effort(tab) == "3 moves"
  for _ in 0..4 { tab.press("ctrl+z") }
  wait(1s)
  expect corners(tab, "A") == start and effort(tab) == "0 moves"
  for _ in 0..3 { tab.click("Redo") }
  wait(1s)
  expect corners(tab, "A") == played and tab.is_disabled("Redo")
}

test "Escape puts back a panel that's being dragged, and counts no move" {
  tab = open_tab("/")
  start = center(tab, "A")
  pull(tab, start, (1000.0, 1000.0))
  tab.press("h")
  tab.press("escape")
  tab.pointer_up()
  wait(1s)
  expect center(tab, "A") == start and effort(tab) == "0 moves"
}

test "a panel can be flipped in the middle of a drag" {
  tab = open_tab("/")
  was_back = shows_back(tab, "A")
  pull(tab, center(tab, "A"), (-50.0, -50.0))
  tab.press("f")
  tab.pointer_up()
  wait(1s)
  expect center(tab, "A") == (200.0, 200.0) and shows_back(tab, "A") != was_back
}

test "hints clear the board, and a call can be read only once its cord is clear" {
  tab = open_tab("/")
  expect not tab.has_text(css(".calls"), "kidnapped")
  while tab.is_enabled("Hint") {
    follow_hint(tab)
    wait(1s)
    expect_honest_figures(tab)
  }

  expect tab.texts(css("#tangle-count")) == ["0 tangles"]
  expect tab.texts(css("#call-0 p"))
    == ["Constable, my prize marrow has been kidnapped.", "When did you last speak to it, sir?"]
  expect tab.is_visible("Panel A, 0 cords tangled")
}

test "no key that scrolls is a move while the focus is in something to read" {
  tab = open_tab("/")
  each(tab.focus("Chatter"), tab.click("How to play"))
  for key in ["up", "down", "left", "right", "pageup", "pagedown", "home", "end"] {
    tab.press(key)
    expect (key, effort(tab)) == (key, "0 moves")
  }
}
