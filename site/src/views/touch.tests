// The board on a touch screen.
import test_tabs { BrowserTab, css, open_blank_tab }
import ../inspector { Xy, board, center, effort, is_close }

with test_tabs

const a_as_dealt: Xy = (592.0, 1525.0)

fn open_touch_screen(width: Int = 390, height: Int = 800) -> BrowserTab {
  tab = open_blank_tab()
  tab.add_touch_screen()
  tab.resize(width, height)
  tab.visit("/")
  tab
}

fn units_per_pixel(tab: BrowserTab) -> F64 { 2000.0 / tab.bounding_box(css(board)).width }

// Touches a point of the board, goes along a path that's in pixels from there, and lifts.
fn touch(tab: BrowserTab, at: Xy, path: [Xy]) {
  scale = units_per_pixel(tab)
  tab.finger_down(css(board), at.0, at.1)
  for (x, y) in path {
    tab.finger_move(css(board), at.0 + x * scale, at.1 + y * scale)
  }

  tab.finger_up()
}

fn is_picked(tab: BrowserTab, letter: Str) -> Bool {
  (x, y) = center(tab, letter)
  tab.count(css(".ring[transform^=\"translate({x.to_fixed(0)} {y.to_fixed(0)})\"]")) == 1
}

test "on a phone, a finger that wobbles picks a panel and doesn't move it" {
  tab = open_touch_screen()
  touch(tab, a_as_dealt, [(each(4.0, 7.0), 0.0)])
  expect center(tab, "A") == a_as_dealt
  expect is_picked(tab, "A") and effort(tab) == "0 moves"
}

test "on a phone, a finger that goes 20 pixels slides a panel all of that way" {
  tab = open_touch_screen()
  touch(tab, a_as_dealt, [(20.0, 0.0)])
  expect is_close(center(tab, "A"), (702.0, 1525.0)) and effort(tab) == "1 move"
}
