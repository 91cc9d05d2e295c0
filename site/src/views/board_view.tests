import test_tabs { BrowserTab, css, open_blank_tab, open_tab, wait }
import ../page_tests/inspector {
  board, center, cords, corners, crossing_spots, expect_honest_figures, has_turned, heading,
  is_close, middles, shows_back,
}
import ../page_tests/player { pick, pull }

with test_tabs

test "the count follows a panel while it's dragged, and the panel stays where it's dropped" {
  tab = open_tab("/")
  before = tab.texts(css(".meter li"))
  pull(tab, center(tab, "A"), (1750.0, 300.0))
  expect tab.texts(css(".meter li")) != before
  expect_honest_figures(tab)
  tab.point_at(css(board), 1000.0, 1010.0)
  expect_honest_figures(tab)
  tab.pointer_up()
  tab.point_at(css(board), 100.0, 100.0)
  expect is_close(center(tab, "A"), (1000.0, 1010.0))
}

test "a panel can't be dragged off the board" {
  tab = open_tab("/")
  pull(tab, center(tab, "A"), (-300.0, 2100.0))
  tab.pointer_up()
  expect center(tab, "A") == (200.0, 1800.0)
}

test "a click selects a panel, its ring turns it, and a click on nothing lets it go" {
  tab = open_tab("/")
  ((x, y), before) = (center(tab, "B"), heading(tab, "B"))
  tab.press("escape")
  expect tab.count(css(".ring")) == 0
  pick(tab, "B")
  expect tab.count(css(".ring")) == 1
  pull(tab, (x + 230.0, y), (x, y + 400.0))
  tab.pointer_up()
  expect center(tab, "B") == (x, y) and has_turned(tab, "B", before, 90.0)
  expect_honest_figures(tab)
  pull(tab, (60.0, 60.0), (60.0, 60.0))
  expect tab.count(css(".ring")) == 0
}

test "a double click flips a panel into its mirror image" {
  tab = open_tab("/")
  ((x, y), before, was_back) = (center(tab, "B"), corners(tab, "B"), shows_back(tab, "B"))
  tab.point_at(css(board), x, y)
  tab.double_click(css(board))
  wait(1s)
  expect shows_back(tab, "B") != was_back
  expect corners(tab, "B") == before.map(corner => (2.0 * x - corner.0, corner.1))
  expect_honest_figures(tab)
}

test "the wheel turns the panel that's under the pointer" {
  tab = open_tab("/")
  before = heading(tab, "B")
  (amount, degrees) = each((-120.0, -15.0), (120.0, 15.0))
  tab.scroll_by(css("[data-panel=B]"), 0.0, amount)
  wait(1s)
  expect has_turned(tab, "B", before, degrees)
}

test "a second finger takes nothing, and an interrupted touch puts its panel back" {
  tab = open_blank_tab()
  tab.add_touch_screen()
  tab.visit("/")
  (a, b) = (center(tab, "A"), center(tab, "B"))
  tab.finger_down(css(board), a.0, a.1)
  tab.finger_move(css(board), 900.0, 1000.0)
  tab.finger_down(css(board), b.0, b.1, finger: 2)
  tab.finger_move(css(board), 1700.0, 900.0, finger: 2)
  tab.finger_up(finger: 2)
  expect is_close(center(tab, "A"), (900.0, 1000.0)) and center(tab, "B") == b
  tab.cancel_touch()
  wait(1s)
  expect center(tab, "A") == a
}

// The test browser has no pen.
test "a pen is taken for a finger, and a mouse isn't" {
  mouse = PointerEvent { x: 90.0, y: 50.0, width: 400.0 }
  finger = pointer_of(PointerEvent { ..mouse, touch: true })
  expect pointer_of(PointerEvent { ..mouse, pen: true }) == finger and pointer_of(mouse) != finger
}

test "the figures stay right as a panel is dragged through the largest knot" {
  set_time_limit(120s)
  tab = open_tab("/")
  tab.click("6 am")
  pull(tab, center(tab, "J"), (400.0, 1200.0))
  for step in 1..=30 {
    tab.point_at(css(board), 400.0 + 37.0 * F64(step), 1200.0 - 17.0 * F64(step))
  }

  expect_honest_figures(tab)
}

test "a drag whose pointer is taken away is put back" {
  tab = open_tab("/")
  start = center(tab, "A")
  pull(tab, start, (1000.0, 1000.0))
  tab.fire_event(css(board), "lostpointercapture")
  tab.pointer_up()
  wait(1s)
  expect center(tab, "A") == start
}

test "there's a spark on each crossing, even in the middle of a drag" {
  tab = open_tab("/")
  pull(tab, center(tab, "D"), (1750.0, 900.0))
  (sparks, crossings) = (middles(tab, ".crossing circle"), crossing_spots(tab))
  expect sparks.size == crossings.size and crossings.size >= 2
  for i, spark in sparks { expect is_close(spark, crossings[i]) }
}

// The number that's printed nearest to B's end of each of its three cords, and whether the numbers
// 1, 2 and 3 run clockwise.
fn read_panel_b(tab: BrowserTab) -> (List<Text>, Bool) {
  (labels, spots) = (tab.texts(css("[data-panel=B] .side")), middles(tab, "[data-panel=B] .side"))
  lines = cords(tab)
  plugged = [lines[0][0], lines[1][1], lines[3][0]].map(end => {
    gaps = spots.map(spot => (spot.0 - end.0).hypot(spot.1 - end.1))
    labels[gaps.find_where(gap => gap < 45.0) else panic("a cord isn't in a socket")]
  })

  expect labels[..3] == ["1", "2", "3"]
  (a, b, c) = (spots[0], spots[1], spots[2])
  (plugged, (b.0 - a.0) * (c.1 - a.1) > (b.1 - a.1) * (c.0 - a.0))
}

test "after a flip, the cords are in the same numbered sockets, and the numbers run the other way" {
  tab = open_tab("/")
  expect read_panel_b(tab) == (["1", "6", "5"], true)
  tab.click("Flip")
  tab.click("Turn left")
  wait(1s)
  expect read_panel_b(tab) == (["1", "6", "5"], false)
}
