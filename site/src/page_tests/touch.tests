// The board on a touch screen.
import random
import test_tabs { BrowserTab, css, open_blank_tab, wait }
import ../state/events { pointer_of }
import ./inspector { Xy, board, center, cords, effort, is_close, is_picked, shows_back }
import ./player { pick, pull, report_double_click }

with test_tabs

const a_as_dealt: Xy = (592.0, 1525.0)

fn open_touch_screen(width: Int = 390, height: Int = 800) -> BrowserTab {
  tab = open_blank_tab()
  tab.add_touch_screen()
  tab.resize(width, height)
  tab.visit("/")
  tab
}

fn units_per_pixel(tab: BrowserTab) -> F64 { 2000.0 / tab.bounding_box(css(board)).width }

// Touches a point of the board, goes along a path that's in pixels from there, and lifts.
fn touch(tab: BrowserTab, at: Xy, path: [Xy]) {
  scale = units_per_pixel(tab)
  tab.finger_down(css(board), at.0, at.1)
  for (x, y) in path {
    tab.finger_move(css(board), at.0 + x * scale, at.1 + y * scale)
  }

  tab.finger_up()
}

test "on a phone, a finger that wobbles picks a panel and doesn't move it" {
  tab = open_touch_screen()
  touch(tab, a_as_dealt, [(each(4.0, 7.0), 0.0)])
  expect center(tab, "A") == a_as_dealt
  expect is_picked(tab, "A") and effort(tab) == "0 moves"
}

test "on a phone, a finger that goes 20 pixels slides a panel all of that way" {
  tab = open_touch_screen()
  touch(tab, a_as_dealt, [(20.0, 0.0)])
  expect is_close(center(tab, "A"), (702.0, 1525.0)) and effort(tab) == "1 move"
}

// The board is from about 300 pixels wide to over 2,000.
const windows = [(844, 390), (390, 800), (1280, 800), (3840, 2160)]

fn any_way(pixels: F64, edit rng: random.Rng) -> Xy {
  angle = F64(rng.below(360)).to_radians()
  (pixels * angle.cos(), pixels * angle.sin())
}

// On 2 am as it's dealt, this is on the halo of A's cluster.
fn halo_by(tab: BrowserTab, letter: Str) -> Xy {
  (x, y) = center(tab, letter)
  (x + 185.0, y)
}

test "on a board of any size, a finger that stays within 8 pixels moves no panel, ring or cluster" {
  set_time_limit(180s)
  (width, height) = windows[each(0..windows.size)]
  tab = open_touch_screen(width, height)
  tab.click("2 am")
  (dealt, d) = (cords(tab), center(tab, "D"))
  var rng = random.new(width)

  // Picking D brings up its ring.
  for at in [halo_by(tab, "A"), d, (d.0 + 210.0, d.1)] {
    touch(tab, at, List.filled_by(3, _ => any_way(8.0, edit rng)))
    expect effort(tab) == "0 moves" and cords(tab) == dealt and tab.count(css(".ring")) == 1
  }

  expect is_picked(tab, "D")
}

test "on a board of any size, a finger that has gone over 8 pixels drags, even if it comes back" {
  set_time_limit(180s)
  (width, height) = windows[each(0..windows.size)]
  tab = open_touch_screen(width, height)
  var rng = random.new(width)
  touch(tab, a_as_dealt, [any_way(8.2, edit rng), (4.0, 0.0)])
  expect effort(tab) == "1 move"
  expect center(tab, "A").0.is_near(a_as_dealt.0 + 4.0 * units_per_pixel(tab), 1.0)
}

test "on a board of any size, a mouse drags once it has gone over 14 of the board's units" {
  set_time_limit(180s)
  (width, height) = windows[each(0..windows.size)]
  tab = open_touch_screen(width, height)
  for (units, moves) in [(12.0, "0 moves"), (17.0, "1 move")] {
    pull(tab, a_as_dealt, (a_as_dealt.0 + units, a_as_dealt.1))
    tab.pointer_up()
    expect effort(tab) == moves
  }
}

fn tap(tab: BrowserTab, at: Xy) { touch(tab, at, [(4.0, 0.0)]) }

test "a double tap flips a panel once, whether or not the browser reports a double click" {
  tab = open_touch_screen()
  was_back = shows_back(tab, "A")
  tap(tab, a_as_dealt)
  wait(100ms)
  tap(tab, a_as_dealt)
  if each(false, true) { report_double_click(tab, "A") }
  wait(1s)
  expect shows_back(tab, "A") != was_back
  expect center(tab, "A") == a_as_dealt and effort(tab) == "1 move"
}

test "taps that are a second apart, or on two panels, flip nothing" {
  tab = open_touch_screen()
  dealt = cords(tab)
  for pause in [1s, 1s, 100ms] {
    tap(tab, a_as_dealt)
    wait(pause)
  }

  tap(tab, center(tab, "B"))
  wait(1s)
  expect cords(tab) == dealt and is_picked(tab, "B") and effort(tab) == "0 moves"
}

test "a double tap does what a double click does there, on a panel, a halo, a ring or nothing" {
  set_time_limit(180s)
  tab = open_touch_screen()
  tab.set_reduced_motion(true)
  tab.click("2 am")
  (a, d) = (center(tab, "A"), center(tab, "D"))
  (at, moves) = each(
    (a, "1 move"),
    (halo_by(tab, "C"), "1 move"),
    ((d.0 + 210.0, d.1), "0 moves"),
    ((1900.0, 100.0), "0 moves"),
  )
  touch(tab, d, [])
  for _ in 0..2 { tap(tab, at) }
  tapped = cords(tab)
  expect effort(tab) == moves
  tab.press("ctrl+z")
  touch(tab, d, [])
  tab.point_at(css(board), at.0, at.1)
  tab.double_click(css(board))
  expect cords(tab) == tapped and effort(tab) == moves
}

type Ending = lift | lift_late | drag | interrupt | escape

fn end_touch(tab: BrowserTab, at: Xy, ending: Ending) {
  match ending {
    :lift => {}
    :lift_late => wait(500ms)
    // It comes back exactly, so the drag is no move itself.
    :drag => for x in [at.0 + 100.0, at.0] { tab.finger_move(css(board), x, at.1) }
    :interrupt => return tab.cancel_touch()
    :escape => tab.press("escape")
  }

  tab.finger_up()
}

test "among any touches, just each pair of quick taps on one panel flips, whatever's reported" {
  set_time_limit(240s)
  tab = open_touch_screen()
  tab.set_reduced_motion(true)

  // The last of these is on nothing.
  (letters, spots) = (["A", "B"], [center(tab, "A"), center(tab, "B"), (1000.0, 1000.0)])
  var backs = letters.map(letter => shows_back(tab, letter))
  var rng = random.new(each(1, 2)), spot = 0, taps_in_a_row = 0, flips = 0
  for step in 0..60 {
    pause = if rng.chance(0.8) { [100ms, 400ms][rng.below(2)] } else { 401ms }
    next = if rng.chance(0.7) and spot < 2 { spot } else { rng.below(3) }
    ending = if rng.chance(0.6) { Ending.lift } else { Ending.all[rng.below(Ending.all.size)] }
    if pause > 400ms or next != spot { taps_in_a_row = 0 }
    spot = next
    taps_in_a_row = if ending is :lift | :lift_late and spot < 2 { taps_in_a_row + 1 } else { 0 }
    if taps_in_a_row > 0 and taps_in_a_row % 2 == 0 {
      backs[spot] = not backs[spot]
      flips += 1
    }

    wait(pause)
    tab.finger_down(css(board), spots[spot].0, spots[spot].1)
    end_touch(tab, spots[spot], ending)
    if rng.chance(0.5) and letters.get(spot) is some(letter) { report_double_click(tab, letter) }
    expect (step, effort(tab)) == (step, flips.with_noun("move", "moves"))
    expect letters.map(letter => shows_back(tab, letter)) == backs
  }

  expect flips >= 5
}

test "a tap makes no pair with a click, or with a tap on another board" {
  tab = open_touch_screen()
  pick(tab, "A")
  tap(tab, a_as_dealt)
  pick(tab, "A")
  tap(tab, a_as_dealt)
  expect effort(tab) == "0 moves"
  tab.click("11 pm")
  tap(tab, center(tab, "A"))
  expect effort(tab) == "0 moves"
}

test "a second finger takes nothing, and an interrupted touch puts its panel back" {
  tab = open_blank_tab()
  tab.add_touch_screen()
  tab.visit("/")
  (a, b) = (center(tab, "A"), center(tab, "B"))
  tab.finger_down(css(board), a.0, a.1)
  tab.finger_move(css(board), 900.0, 1000.0)
  tab.finger_down(css(board), b.0, b.1, finger: 2)
  tab.finger_move(css(board), 1700.0, 900.0, finger: 2)
  tab.finger_up(finger: 2)
  expect is_close(center(tab, "A"), (900.0, 1000.0)) and center(tab, "B") == b
  tab.cancel_touch()
  wait(1s)
  expect center(tab, "A") == a
}

// The test browser has no pen.
test "a pen is taken for a finger, and a mouse isn't" {
  mouse = PointerEvent { x: 90.0, y: 50.0, width: 400.0 }
  finger = pointer_of(PointerEvent { ..mouse, touch: true })
  expect pointer_of(PointerEvent { ..mouse, pen: true }) == finger and pointer_of(mouse) != finger
}
