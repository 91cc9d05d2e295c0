import test_tabs { css, open_tab, wait }
import ./page_tests/inspector { board, center, effort, expect_honest_figures, wiring }
import ./page_tests/player { focus_panel, pull }

with test_tabs

test "the first board is drawn tangled, and its figures match the drawing" {
  tab = open_tab("/")
  expect tab.count(css(".panel")) == 4 and tab.count(css(".cord")) == 5
  expect tab.texts(css("#tangle-count")) == ["8 tangles"]
  expect_honest_figures(tab)
}

test "the board and its buttons fit in the window, on a phone, a tablet and a laptop" {
  set_time_limit(120s)
  (width, height) =
    each((390, 800), (360, 720), (768, 1024), (844, 390), (1000, 700), (1366, 650), (1920, 1080))
  tab = open_tab("/")
  tab.resize(width, height)
  tab.click("6 am")
  tools = tab.bounding_box(css(".tools"))
  expect not tab.overflows_horizontally(css(".tools"))
  expect not tab.overflows_horizontally(css("html")) and tools.y + tools.height <= F64(height)
}

test "no move, win or undo shifts the board or takes the focus, in any layout" {
  set_time_limit(120s)
  (width, height) = each((390, 800), (768, 1024), (844, 390), (1366, 650))
  tab = open_tab("/")
  tab.set_reduced_motion(true)
  tab.resize(width, height)
  tab.focus("Flip")
  place = tab.bounding_box(css(board))
  for key in List.filled(6, "h") + ["f", "ctrl+z", "e", "left", "ctrl+z", "ctrl+z"] {
    tab.press(key)
    expect tab.bounding_box(css(board)) == place and tab.is_focused("Flip")
  }

  expect tab.is_visible("All lines clear")
}

test "random use never breaks the page, or parts its figures from its drawing" {
  set_time_limit(180s)
  tab = open_tab("/")
  tab.run_random_steps(60)
  tab.reload()
  expect_honest_figures(tab)
}

test "every cord is drawn in the same two sockets after every kind of change" {
  set_time_limit(120s)
  dealt = "A4-B1 A3-C6 F5-G1 G2-H2 D2-H4 D3-F2 B5-C1 A2-H1 C5-E4 F1-H3 D1-E1 E5-H5"
  tab = open_tab("/")
  tab.set_reduced_motion(true)
  tab.click("2 am")
  focus_panel(tab, "A")
  for key in ["f", "e", "left", "c", "g", "q", "h", "h", "ctrl+z", "ctrl+shift+z"] {
    tab.press(key)
    expect wiring(tab) == dealt
  }

  pull(tab, center(tab, "D"), (1000.0, 1000.0))
  expect wiring(tab) == dealt
  tab.pointer_up()
  tab.reload()
  expect wiring(tab) == dealt and effort(tab) == "7 moves, 1 hint"
  tab.click("Start over")
  wait(1s)
  expect wiring(tab) == dealt and effort(tab) == "0 moves"
  tab.click("Undo")
  expect wiring(tab) == dealt and effort(tab) == "7 moves, 1 hint"
}
