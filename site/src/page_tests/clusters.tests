// Sliding, turning and turning over a whole cluster.
import test_tabs { BrowserTab, css, open_tab, wait }
import ./inspector {
  center, effort, has_turned, heading, is_close, outlines, shows_back, tangle_count,
}
import ./player { focus_panel, pull, turn_to_best }

with test_tabs

test "turning over the cluster flips its three panels and no others, and undoes the twist" {
  set_time_limit(120s)
  tab = open_tab("/")
  tab.click("2 am")
  letters = ["A", "B", "C", "D", "E", "F", "G", "H"]
  (before, were_back) = (tangle_count(tab), letters.map(letter => shows_back(tab, letter)))
  focus_panel(tab, "D")
  expect tab.is_disabled("Turn over cluster")
  focus_panel(tab, "B")
  tab.click("Turn over cluster")
  wait(1s)
  for i, letter in letters { expect (shows_back(tab, letter) != were_back[i]) == (i < 3) }
  expect tangle_count(tab) == before - 1 and effort(tab) == "1 move"
  for letter in ["F", "E"] { turn_to_best(tab, letter) }
  expect tab.is_visible("All lines clear")
}

test "a cluster is dragged as one piece by its halo" {
  tab = open_tab("/")
  tab.click("2 am")
  (a, c, d) = (center(tab, "A"), center(tab, "C"), center(tab, "D"))
  pull(tab, (c.0, c.1 + 190.0), (c.0 + 100.0, c.1 + 490.0))
  tab.pointer_up()
  expect is_close(center(tab, "A"), (a.0 + 100.0, a.1 + 300.0))
  expect is_close(center(tab, "C"), (c.0 + 100.0, c.1 + 300.0)) and center(tab, "D") == d
}

test "a cluster that's selected whole turns as one piece" {
  tab = open_tab("/")
  tab.click("2 am")
  before = ["A", "B", "C", "D"].map(letter => heading(tab, letter))
  focus_panel(tab, "A")
  for key in ["g", "e", "e"] { tab.press(key) }
  for i, letter in ["A", "B", "C", "D"] {
    expect has_turned(tab, letter, before[i], if i < 3 { 30.0 } else { 0.0 })
  }
}

fn take_first_cluster(shift: Str) -> BrowserTab {
  tab = open_tab("/")
  tab.click(shift)
  focus_panel(tab, "A")
  tab.press("g")
  tab
}

test "a cluster that's turned and turned back is just as it was dealt" {
  set_time_limit(120s)
  tab = take_first_cluster("4 am")
  dealt = outlines(tab)
  for key in List.filled(6, "e") + List.filled(6, "q") { tab.press(key) }
  expect center(tab, "A") == (1039.0, 834.0)
  expect outlines(tab) == dealt and tangle_count(tab) == 37 and effort(tab) == "1 move"
}

test "a cluster that's squeezed on its way round a full circle ends just as it was dealt" {
  set_time_limit(120s)
  tab = take_first_cluster("6 am")
  dealt = outlines(tab)
  for _ in 0..24 { tab.press("e") }
  expect center(tab, "A") == (336.0, 468.0)
  expect outlines(tab) == dealt and tangle_count(tab) == 80 and effort(tab) == "1 move"
}

test "a quarter turn by keys or by buttons leaves a cluster where its ring would" {
  set_time_limit(120s)
  tab = take_first_cluster("6 am")
  dealt = outlines(tab)

  // The ring's middle is at 1155, 1150.
  pull(tab, (266.0, 261.0), (2044.0, 261.0))
  tab.pointer_up()
  by_ring = outlines(tab)
  tab.click("Undo")
  wait(1s)
  expect outlines(tab) == dealt and by_ring != dealt
  is_by_key = each(true, false)
  for _ in 0..6 {
    if is_by_key { tab.press("e") } else { tab.click("Turn right") }
  }

  expect outlines(tab) == by_ring
}

test "the wheel and the keys make one run, and take back each other's turns of a cluster" {
  set_time_limit(120s)
  tab = take_first_cluster("2 am")
  dealt = outlines(tab)
  tab.press("q")

  // Each of these is one degree.
  for _ in 0..15 { tab.scroll_by(css(".ring g:nth-of-type(2) .knob"), 0.0, 4.0) }
  expect outlines(tab) == dealt and effort(tab) == "1 move"
}
