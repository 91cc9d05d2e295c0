// The board fits the window, and keeps its place on the screen. test/steady.mjs and
// test/scrolled.mjs try many more windows, with scroll bars.
import test_tabs { css, open_blank_tab, open_tab, wait }
import ./inspector { board, center, effort, has_advice, has_offer }
import ./player { win_by_hints }

with test_tabs

test "on a tablet, neither a win nor a drag on a won board moves it" {
  set_time_limit(120s)
  tab = open_blank_tab()
  tab.add_touch_screen()
  tab.resize(1024, 768)
  tab.visit("/")
  opened = tab.bounding_box(css(board))
  for _ in 0..3 {
    for label in ["Hint", "Take hint"] {
      tab.tap(label)
      expect tab.bounding_box(css(board)) == opened
    }
  }

  wait(1s)
  (x, y) = (592.0, 1525.0)
  for comes_back in [true, false] {
    tab.finger_down(css(board), x, y)
    tab.finger_move(css(board), x + 18.0 * 2000.0 / opened.width, y)
    expect tab.bounding_box(css(board)) == opened
    if comes_back { tab.finger_move(css(board), x, y) }
    tab.finger_up()
    expect tab.bounding_box(css(board)) == opened
    if comes_back {
      expect center(tab, "A") == (x, y) and tab.is_visible("All lines clear")
      expect effort(tab) == "3 moves, 3 hints"
    }
  }

  expect center(tab, "A").0 > x and center(tab, "A").1 == y and effort(tab) == "4 moves, 3 hints"
}

test "in a short window, clearing calls and winning leave the page at its top" {
  set_time_limit(120s)
  tab = open_blank_tab()
  tab.resize(1097, each(520, 380))
  tab.visit("/")
  for (shift, presses) in [("11 pm", 8), ("2 am", 6)] {
    tab.click(shift)
    opened = tab.bounding_box(css(board))
    for _ in 0..presses {
      tab.press("h")
      expect tab.bounding_box(css("html")).y == 0.0 and tab.bounding_box(css(board)) == opened
    }

    expect tab.is_visible("All lines clear")
  }
}

test "the board and its buttons fit in the window, on a phone, a tablet and a laptop" {
  set_time_limit(120s)
  (width, height) =
    each((390, 800), (360, 720), (768, 1024), (844, 390), (1000, 700), (1366, 650), (1920, 1080))
  tab = open_tab("/")
  tab.resize(width, height)
  tab.click("6 am")
  tools = tab.bounding_box(css(".tools"))
  expect not tab.overflows_horizontally(css(".tools"))
  expect not tab.overflows_horizontally(css("html")) and tools.y + tools.height <= F64(height)
}

test "no move, win or undo shifts the board or takes the focus, in any layout" {
  set_time_limit(120s)
  (width, height) = each((390, 800), (768, 1024), (844, 390), (1366, 650))
  tab = open_tab("/")
  tab.set_reduced_motion(true)
  tab.resize(width, height)
  tab.focus("Flip")
  place = tab.bounding_box(css(board))
  for key in List.filled(6, "h") + ["f", "ctrl+z", "e", "left", "ctrl+z", "ctrl+z"] {
    tab.press(key)
    expect tab.bounding_box(css(board)) == place and tab.is_focused("Flip")
  }

  expect tab.is_visible("All lines clear")
}

test "on a phone, a win leaves the cleared board and its plaque in sight" {
  tab = open_tab("/")
  tab.resize(390, 800)
  win_by_hints(tab)
  expect tab.bounding_box(css(".cabinet")).y >= 0.0 and tab.bounding_box(css(".plaque")).y >= 0.0
}

test "going on to the next shift brings its board into sight, and Tab then picks a panel" {
  tab = open_tab("/")
  (width, height) = each((390, 600), (1280, 800))
  tab.resize(width, height)
  win_by_hints(tab)
  tab.click("On to 11 pm")
  expect tab.bounding_box(css("#board")).y > -1.0
  tab.press("tab")
  expect tab.is_focused(css("[aria-label=Panels] button", showing: "Panel A,"))
}

test "on a touch screen the board stays put, and is seen whole with the offer, advice and button" {
  set_time_limit(180s)
  (width, height) = each((390, 800), (360, 780), (844, 390), (768, 1024), (1100, 800), (1366, 650))
  tab = open_blank_tab()
  tab.add_touch_screen()
  tab.resize(width, height)
  tab.visit("/")
  tab.tap("6 am")
  place = tab.bounding_box(css("#board"))
  tab.tap("Hint")
  expect tab.bounding_box(css("#board")) == place
  boxes = ["#board", "#offer", "#advice", ".tool-hint > span"].map(it => tab.bounding_box(css(it)))
  for box in boxes {
    expect 0.0 <= box.x < box.x + box.width <= F64(width)
    expect 0.0 <= box.y < box.y + box.height <= F64(height)
    expect boxes.count(other => other.overlaps(box)) == 1
  }

  expect has_offer(tab) and not tab.overflows_horizontally(css(".tools"))
  expect not tab.overflows_horizontally(css("html")) and not tab.overflows_horizontally("Take hint")
  tab.tap("Close hint")
  expect tab.bounding_box(css("#board")) == place and not has_advice(tab)
}
