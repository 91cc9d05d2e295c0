import test_tabs { css, open_tab, wait }
import ./page_tests/inspector { center, effort, expect_honest_figures, wiring }
import ./page_tests/player { focus_panel, pull }

with test_tabs

test "the first board is drawn tangled, and its figures match the drawing" {
  tab = open_tab("/")
  expect tab.count(css(".panel")) == 4 and tab.count(css(".cord")) == 5
  expect tab.texts(css("#tangle-count")) == ["8 tangles"]
  expect_honest_figures(tab)
}

test "random use never breaks the page, or parts its figures from its drawing" {
  set_time_limit(180s)
  tab = open_tab("/")
  tab.run_random_steps(60)
  tab.reload()
  expect_honest_figures(tab)
}

test "every cord is drawn in the same two sockets after every kind of change" {
  set_time_limit(120s)
  dealt = "A4-B1 A3-C6 F5-G1 G2-H2 D2-H4 D3-F2 B5-C1 A2-H1 C5-E4 F1-H3 D1-E1 E5-H5"
  tab = open_tab("/")
  tab.set_reduced_motion(true)
  tab.click("2 am")
  focus_panel(tab, "A")
  for key in ["f", "e", "left", "c", "g", "q", "h", "h", "ctrl+z", "ctrl+shift+z"] {
    tab.press(key)
    expect wiring(tab) == dealt
  }

  pull(tab, center(tab, "D"), (1000.0, 1000.0))
  expect wiring(tab) == dealt
  tab.pointer_up()
  tab.reload()
  expect wiring(tab) == dealt and effort(tab) == "7 moves, 1 hint"
  tab.click("Start over")
  wait(1s)
  expect wiring(tab) == dealt and effort(tab) == "0 moves"
  tab.click("Undo")
  expect wiring(tab) == dealt and effort(tab) == "7 moves, 1 hint"
}
