// Clicks, drags and double clicks that run into each other.
import test_tabs { BrowserTab, css, open_tab, wait }
import ./inspector {
  board, center, corners, effort, expect_honest_figures, heading, is_close, outlines, shows_back,
  tangle_count,
}
import ./player { open_shift, pick, pull, report_double_click }

with test_tabs

fn backs(tab: BrowserTab) -> List<Bool> {
  ["A", "B", "C", "D", "E"].map(letter => shows_back(tab, letter))
}

test "a panel that's clicked and then dragged at once isn't flipped, but a double click flips it" {
  tab = open_shift("11 pm")
  tab.set_reduced_motion(true)
  (dealt, were_back) = (outlines(tab), backs(tab))
  pick(tab, "A")
  wait(200ms)
  pull(tab, center(tab, "A"), (1414.0, 843.0))
  tab.pointer_up()
  report_double_click(tab, "A")
  expect is_close(center(tab, "A"), (1414.0, 843.0)) and backs(tab) == were_back
  expect tangle_count(tab) == 10 and effort(tab) == "1 move"
  tab.click("Undo")
  expect outlines(tab) == dealt
  (x, y) = center(tab, "A")
  tab.point_at(css(board), x, y)
  tab.double_click(css(board))
  expect shows_back(tab, "A") != were_back[0] and tangle_count(tab) == 9 and effort(tab) == "1 move"
}

test "a ring that's clicked and then dragged at once doesn't flip the panel that it's let go over" {
  tab = open_shift("11 pm")
  tab.set_reduced_motion(true)
  (place, angle, were_back) = (center(tab, "A"), heading(tab, "A"), backs(tab))
  ring = (1332.0, 843.0)
  pick(tab, "A")
  pull(tab, ring, ring)
  tab.pointer_up()
  pull(tab, ring, center(tab, "B"))
  tab.pointer_up()
  report_double_click(tab, "B")
  expect center(tab, "A") == place and heading(tab, "A") != angle
  expect backs(tab) == were_back and effort(tab) == "1 move"
}

table Press           | is_drag: Bool {
  click               | false
  wobble              | false
  slide               | true
  out_and_back        | true
  given_up            | true
  given_up_beforehand | true
  interrupted         | true
  from_nothing        | true
}

// Each of these ends with the mouse on A.
fn press_and_release(tab: BrowserTab, press: Press) {
  home = center(tab, "A")
  away = (if home.0 > 1150.0 { 1100.0 } else { 1200.0 }, home.1)
  match press {
    :click => pull(tab, home, home)
    :wobble => pull(tab, home, (home.0 + 10.0, home.1))
    :slide => pull(tab, home, away)
    :out_and_back => {
      pull(tab, home, away)
      tab.point_at(css(board), home.0, home.1)
    }
    :given_up => {
      pull(tab, home, away)
      tab.press("escape")
    }
    :given_up_beforehand => {
      pull(tab, home, home)
      tab.press("escape")
      tab.point_at(css(board), away.0, away.1)
    }
    :interrupted => {
      pull(tab, home, away)
      tab.fire_event(css(board), "lostpointercapture")
    }
    :from_nothing => pull(tab, (30.0, 30.0), home)
  }

  tab.pointer_up()
}

test "of any two presses that are reported as a double click, just two that stayed still flip" {
  set_time_limit(120s)
  tab = open_shift("11 pm")
  tab.set_reduced_motion(true)
  first = each(Press.all)
  var expected = backs(tab)
  for second in Press.all {
    for press in [first, second] { press_and_release(tab, press) }
    report_double_click(tab, "A")
    if not first.is_drag and not second.is_drag { expected[0] = not expected[0] }
    expect (first, second, backs(tab)) == (first, second, expected)
  }
}

test "a double click flips a panel into its mirror image" {
  tab = open_tab("/")
  ((x, y), before, was_back) = (center(tab, "B"), corners(tab, "B"), shows_back(tab, "B"))
  tab.point_at(css(board), x, y)
  tab.double_click(css(board))
  wait(1s)
  expect shows_back(tab, "B") != was_back
  expect corners(tab, "B") == before.map(corner => (2.0 * x - corner.0, corner.1))
  expect_honest_figures(tab)
}
