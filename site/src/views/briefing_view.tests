import test_tabs { css, open_tab, wait }
import ../page_tests/inspector { center, corners, effort, expect_honest_figures, tangle_count }
import ../page_tests/player { focus_panel, follow_hint, pull, turn_to_best, win_by_hints }

with test_tabs

test "the first shift is won by turning alone, and leads to the second" {
  set_time_limit(120s)
  tab = open_tab("/")
  expect not tab.is_visible("All lines clear")

  // A panel's best angle depends on its neighbors' angles, so the first one needs a second go.
  for letter in ["A", "B", "C", "D", "A"] { turn_to_best(tab, letter) }
  expect tab.is_visible("All lines clear") and effort(tab) == "5 moves"
  expect tab.texts(css("#best")) == ["Your best is 5 moves, with no hints."]
  expect_honest_figures(tab)
  tab.click("On to 11 pm")
  expect tab.is_visible("Closing time") and not tab.is_visible("All lines clear")
  expect effort(tab) == "0 moves" and tab.is_disabled("Undo") and tab.is_disabled("Flip")
}

test "every shift starts tangled and can be won" {
  set_time_limit(120s)
  tab = open_tab("/")
  tab.set_frame_rate(10)
  tab.click(each("11 pm", "12 am", "2 am", "4 am", "6 am"))
  expect tangle_count(tab) > 0
  expect_honest_figures(tab)
  win_by_hints(tab)
  expect tab.is_visible("All lines clear")
  expect_honest_figures(tab)
}

test "starting over gives a fresh game, with no moves, no hints and nothing picked" {
  tab = open_tab("/")
  start = corners(tab, "A")
  expect tab.is_disabled("Start over")
  follow_hint(tab)
  focus_panel(tab, "A")
  tab.press("f")
  expect effort(tab) == "2 moves, 1 hint"
  tab.click("Start over")
  wait(1s)
  expect corners(tab, "A") == start and effort(tab) == "0 moves"
  expect tab.is_disabled("Start over") and tab.is_disabled("Flip")
}

test "the shift can be changed in the middle of a flip" {
  tab = open_tab("/")
  focus_panel(tab, "A")
  tab.press("f")
  wait(100ms)
  tab.click("6 am")
  expect tab.count(css(".panel")) == 12
  expect_honest_figures(tab)
}

test "a drag that clears the board wins only when it's let go" {
  tab = open_tab("/")
  win_by_hints(tab)
  home = center(tab, "A")
  pull(tab, home, (1800.0, 200.0))
  tab.pointer_up()
  expect not tab.is_visible("All lines clear")
  pull(tab, center(tab, "A"), home)
  expect tangle_count(tab) == 0 and not tab.is_visible("All lines clear")
  tab.pointer_up()
  expect tab.is_visible("All lines clear")
}

test "one press of Enter too many doesn't leave a shift that has just been won" {
  tab = open_tab("/")
  tab.focus("Hint")
  for _ in 0..7 { tab.press("enter") }
  expect tab.texts(css(".briefing h2")) == ["A missing marrow"] and tangle_count(tab) == 0
}
