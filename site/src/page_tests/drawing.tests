// What's drawn agrees with the figures, and with the wiring that was dealt.
import test_tabs { BrowserTab, css, open_tab, wait }
import ./inspector {
  board, center, cords, crossing_spots, effort, expect_honest_figures, is_close, middles, wiring,
}
import ./player { focus_panel, pull }

with test_tabs

test "the first board is drawn tangled, and its figures match the drawing" {
  tab = open_tab("/")
  expect tab.count(css(".panel")) == 4 and tab.count(css(".cord")) == 5
  expect tab.texts(css("#tangle-count")) == ["8 tangles"]
  expect_honest_figures(tab)
}

test "random use never breaks the page, or parts its figures from its drawing" {
  set_time_limit(180s)
  tab = open_tab("/")
  tab.run_random_steps(60)
  tab.reload()
  expect_honest_figures(tab)
}

test "every cord is drawn in the same two sockets after every kind of change" {
  set_time_limit(120s)
  dealt = "A4-B1 A3-C6 F5-G1 G2-H2 D2-H4 D3-F2 B5-C1 A2-H1 C5-E4 F1-H3 D1-E1 E5-H5"
  tab = open_tab("/")
  tab.set_reduced_motion(true)
  tab.click("2 am")
  focus_panel(tab, "A")
  for key in ["f", "e", "left", "c", "g", "q", "h", "h", "ctrl+z", "ctrl+shift+z"] {
    tab.press(key)
    expect wiring(tab) == dealt
  }

  pull(tab, center(tab, "D"), (1000.0, 1000.0))
  expect wiring(tab) == dealt
  tab.pointer_up()
  tab.reload()
  expect wiring(tab) == dealt and effort(tab) == "7 moves, 1 hint"
  tab.click("Start over")
  wait(1s)
  expect wiring(tab) == dealt and effort(tab) == "0 moves"
  tab.click("Undo")
  expect wiring(tab) == dealt and effort(tab) == "7 moves, 1 hint"
}

test "the figures stay right as a panel is dragged through the largest knot" {
  set_time_limit(120s)
  tab = open_tab("/")
  tab.click("6 am")
  pull(tab, center(tab, "J"), (400.0, 1200.0))
  for step in 1..=30 {
    tab.point_at(css(board), 400.0 + 37.0 * F64(step), 1200.0 - 17.0 * F64(step))
  }

  expect_honest_figures(tab)
}

test "there's a spark on each crossing, even in the middle of a drag" {
  tab = open_tab("/")
  pull(tab, center(tab, "D"), (1750.0, 900.0))
  (sparks, crossings) = (middles(tab, ".crossing circle"), crossing_spots(tab))
  expect sparks.size == crossings.size and crossings.size >= 2
  for i, spark in sparks { expect is_close(spark, crossings[i]) }
}

// The number that's printed nearest to B's end of each of its three cords, and whether the numbers
// 1, 2 and 3 run clockwise.
fn read_panel_b(tab: BrowserTab) -> (List<Text>, Bool) {
  (labels, spots) = (tab.texts(css("[data-panel=B] .side")), middles(tab, "[data-panel=B] .side"))
  lines = cords(tab)
  plugged = [lines[0][0], lines[1][1], lines[3][0]].map(end => {
    gaps = spots.map(spot => (spot.0 - end.0).hypot(spot.1 - end.1))
    labels[gaps.find_where(gap => gap < 45.0) else panic("a cord isn't in a socket")]
  })

  expect labels[..3] == ["1", "2", "3"]
  (a, b, c) = (spots[0], spots[1], spots[2])
  (plugged, (b.0 - a.0) * (c.1 - a.1) > (b.1 - a.1) * (c.0 - a.0))
}

test "after a flip, the cords are in the same numbered sockets, and the numbers run the other way" {
  tab = open_tab("/")
  expect read_panel_b(tab) == (["1", "6", "5"], true)
  tab.click("Flip")
  tab.click("Turn left")
  wait(1s)
  expect read_panel_b(tab) == (["1", "6", "5"], false)
}
