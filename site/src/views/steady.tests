// The board keeps its place on the screen. test/steady.mjs tries many more windows.
import test_tabs { css, open_blank_tab, wait }
import ../page_tests/inspector { board, center, effort }

with test_tabs

test "on a tablet, neither a win nor a drag on a won board moves it" {
  set_time_limit(120s)
  tab = open_blank_tab()
  tab.add_touch_screen()
  tab.resize(1024, 768)
  tab.visit("/")
  opened = tab.bounding_box(css(board))
  for _ in 0..3 {
    for label in ["Hint", "Take hint"] {
      tab.tap(label)
      expect tab.bounding_box(css(board)) == opened
    }
  }

  wait(1s)
  (x, y) = (592.0, 1525.0)
  for comes_back in [true, false] {
    tab.finger_down(css(board), x, y)
    tab.finger_move(css(board), x + 18.0 * 2000.0 / opened.width, y)
    expect tab.bounding_box(css(board)) == opened
    if comes_back { tab.finger_move(css(board), x, y) }
    tab.finger_up()
    expect tab.bounding_box(css(board)) == opened
    if comes_back {
      expect center(tab, "A") == (x, y) and tab.is_visible("All lines clear")
      expect effort(tab) == "3 moves, 3 hints"
    }
  }

  expect center(tab, "A").0 > x and center(tab, "A").1 == y and effort(tab) == "4 moves, 3 hints"
}

test "in a short window, clearing calls and winning leave the page at its top" {
  set_time_limit(120s)
  tab = open_blank_tab()
  tab.resize(1097, each(520, 380))
  tab.visit("/")
  for (shift, presses) in [("11 pm", 8), ("2 am", 6)] {
    tab.click(shift)
    opened = tab.bounding_box(css(board))
    for _ in 0..presses {
      tab.press("h")
      expect tab.bounding_box(css("html")).y == 0.0 and tab.bounding_box(css(board)) == opened
    }

    expect tab.is_visible("All lines clear")
  }
}
