import test_tabs { BrowserTab, css, open_tab, wait }
import ../page_tests/inspector {
  center, corners, effort, expect_honest_figures, has_turned, heading, is_close, shows_back,
  tangle_count,
}
import ../page_tests/player { focus_panel, follow_hint, pull, win_by_hints }

with test_tabs

// Plays as a beginner would, by spinning a panel all the way round and stopping at its best angle.
fn turn_to_best(tab: BrowserTab, letter: Str) {
  focus_panel(tab, letter)
  var counts = List<Int>()
  for _ in 0..24 {
    counts.push(tangle_count(tab))
    tab.press("e")
  }

  while tangle_count(tab) != counts.min() { tab.press("e") }
}

test "the first shift is won by turning alone, and leads to the second" {
  set_time_limit(120s)
  tab = open_tab("/")
  expect not tab.is_visible("All lines clear")

  // A panel's best angle depends on its neighbors' angles, so the first one needs a second go.
  for letter in ["A", "B", "C", "D", "A"] { turn_to_best(tab, letter) }
  expect tab.is_visible("All lines clear") and effort(tab) == "5 moves"
  expect tab.texts(css("#best")) == ["Your best is 5 moves, with no hints."]
  expect_honest_figures(tab)
  tab.click("On to 11 pm")
  expect tab.is_visible("Closing time") and not tab.is_visible("All lines clear")
  expect effort(tab) == "0 moves" and tab.is_disabled("Undo") and tab.is_disabled("Flip")
}

test "every shift starts tangled and can be won" {
  set_time_limit(120s)
  tab = open_tab("/")
  tab.set_frame_rate(10)
  tab.click(each("11 pm", "12 am", "2 am", "4 am", "6 am"))
  expect tangle_count(tab) > 0
  expect_honest_figures(tab)
  win_by_hints(tab)
  expect tab.is_visible("All lines clear")
  expect_honest_figures(tab)
}

test "turning over the cluster flips its three panels and no others, and undoes the twist" {
  set_time_limit(120s)
  tab = open_tab("/")
  tab.click("2 am")
  letters = ["A", "B", "C", "D", "E", "F", "G", "H"]
  (before, were_back) = (tangle_count(tab), letters.map(letter => shows_back(tab, letter)))
  focus_panel(tab, "D")
  expect tab.is_disabled("Turn over cluster")
  focus_panel(tab, "B")
  tab.click("Turn over cluster")
  wait(1s)
  for i, letter in letters { expect (shows_back(tab, letter) != were_back[i]) == (i < 3) }
  expect tangle_count(tab) == before - 1 and effort(tab) == "1 move"
  for letter in ["F", "E"] { turn_to_best(tab, letter) }
  expect tab.is_visible("All lines clear")
}

test "a cluster is dragged as one piece by its halo" {
  tab = open_tab("/")
  tab.click("2 am")
  (a, c, d) = (center(tab, "A"), center(tab, "C"), center(tab, "D"))
  pull(tab, (c.0, c.1 + 190.0), (c.0 + 100.0, c.1 + 490.0))
  tab.pointer_up()
  expect is_close(center(tab, "A"), (a.0 + 100.0, a.1 + 300.0))
  expect is_close(center(tab, "C"), (c.0 + 100.0, c.1 + 300.0)) and center(tab, "D") == d
}

test "starting over gives a fresh game, with no moves, no hints and nothing picked" {
  tab = open_tab("/")
  start = corners(tab, "A")
  expect tab.is_disabled("Start over")
  follow_hint(tab)
  focus_panel(tab, "A")
  tab.press("f")
  expect effort(tab) == "2 moves, 1 hint"
  tab.click("Start over")
  wait(1s)
  expect corners(tab, "A") == start and effort(tab) == "0 moves"
  expect tab.is_disabled("Start over") and tab.is_disabled("Flip")
}

test "the shift can be changed in the middle of a flip" {
  tab = open_tab("/")
  focus_panel(tab, "A")
  tab.press("f")
  wait(100ms)
  tab.click("6 am")
  expect tab.count(css(".panel")) == 12
  expect_honest_figures(tab)
}

test "overtime deals new boards of three sizes, and asks before it throws work away" {
  tab = open_tab("/")
  tab.click("Extra")
  first = corners(tab, "A")
  tab.click("Quiet")
  expect tab.count(css(".panel")) == 6 and corners(tab, "A") != first
  tab.click("Busy")
  expect tab.count(css(".panel")) == 8 and tab.is_visible("Busy overtime")
  tab.click("Hint")
  tab.click("Frantic")
  tab.press("h")
  tab.click("Cancel")
  expect tab.is_visible("Busy overtime") and effort(tab) == "0 moves, 1 hint"
  tab.click("Frantic")
  expect tab.count(css(".panel")) == 8
  tab.click("Yes, deal another")
  expect tab.count(css(".panel")) == 12 and tab.count(css(".call")) == 18
  expect_honest_figures(tab)
}

test "a drag that clears the board wins only when it's let go" {
  tab = open_tab("/")
  win_by_hints(tab)
  home = center(tab, "A")
  pull(tab, home, (1800.0, 200.0))
  tab.pointer_up()
  expect not tab.is_visible("All lines clear")
  pull(tab, center(tab, "A"), home)
  expect tangle_count(tab) == 0 and not tab.is_visible("All lines clear")
  tab.pointer_up()
  expect tab.is_visible("All lines clear")
}

test "a cluster that's selected whole turns as one piece" {
  tab = open_tab("/")
  tab.click("2 am")
  before = ["A", "B", "C", "D"].map(letter => heading(tab, letter))
  focus_panel(tab, "A")
  for key in ["g", "e", "e"] { tab.press(key) }
  for i, letter in ["A", "B", "C", "D"] {
    expect has_turned(tab, letter, before[i], if i < 3 { 30.0 } else { 0.0 })
  }
}

test "on a phone, a win leaves the cleared board and its plaque in sight" {
  tab = open_tab("/")
  tab.resize(390, 800)
  win_by_hints(tab)
  expect tab.bounding_box(css(".cabinet")).y >= 0.0 and tab.bounding_box(css(".plaque")).y >= 0.0
}

test "one press of Enter too many doesn't leave a shift that has just been won" {
  tab = open_tab("/")
  tab.focus("Hint")
  for _ in 0..7 { tab.press("enter") }
  expect tab.texts(css(".briefing h2")) == ["A missing marrow"] and tangle_count(tab) == 0
}

test "going on to the next shift brings its board into sight, and Tab then picks a panel" {
  tab = open_tab("/")
  (width, height) = each((390, 600), (1280, 800))
  tab.resize(width, height)
  win_by_hints(tab)
  tab.click("On to 11 pm")
  expect tab.bounding_box(css("#board")).y > -1.0
  tab.press("tab")
  expect tab.is_focused(css("[aria-label=Panels] button", showing: "Panel A,"))
}
