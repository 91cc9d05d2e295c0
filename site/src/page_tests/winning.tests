// Winning a shift, and the lamp and the best score that it earns.
import test_tabs { BrowserTab, css, open_tab, wait }
import ./inspector {
  center, effort, expect_honest_figures, has_best, is_picked, layout, tangle_count, wiring,
}
import ./player { flip, open_shift, press_on, pull, turn_to_best, win_by_hints }

with test_tabs

test "the first shift is won by turning alone, and leads to the second" {
  set_time_limit(120s)
  tab = open_tab("/")
  expect not tab.is_visible("All lines clear")

  // A panel's best angle depends on its neighbors' angles, so the first one needs a second go.
  for letter in ["A", "B", "C", "D", "A"] { turn_to_best(tab, letter) }
  expect tab.is_visible("All lines clear") and effort(tab) == "5 moves"
  expect tab.texts(css("#best")) == ["Your best is 5 moves, with no hints."]
  expect_honest_figures(tab)
  tab.click("On to 11 pm")
  expect tab.is_visible("Closing time") and not tab.is_visible("All lines clear")
  expect effort(tab) == "0 moves" and tab.is_disabled("Undo") and tab.is_disabled("Flip")
}

test "every shift starts tangled and can be won" {
  set_time_limit(120s)
  tab = open_tab("/")
  tab.set_frame_rate(10)
  tab.click(each("11 pm", "12 am", "2 am", "4 am", "6 am"))
  expect tangle_count(tab) > 0
  expect_honest_figures(tab)
  win_by_hints(tab)
  expect tab.is_visible("All lines clear")
  expect_honest_figures(tab)
}

test "a drag that clears the board wins only when it's let go" {
  tab = open_tab("/")
  win_by_hints(tab)
  home = center(tab, "A")
  pull(tab, home, (1800.0, 200.0))
  tab.pointer_up()
  expect not tab.is_visible("All lines clear")
  pull(tab, center(tab, "A"), home)
  expect tangle_count(tab) == 0 and not tab.is_visible("All lines clear")
  tab.pointer_up()
  expect tab.is_visible("All lines clear")
}

test "one press of Enter too many doesn't leave a shift that has just been won" {
  tab = open_tab("/")
  tab.focus("Hint")
  for _ in 0..7 { tab.press("enter") }
  expect tab.texts(css(".briefing h2")) == ["A missing marrow"] and tangle_count(tab) == 0
}

test "a cleared shift's lamp stays lit after starting over, and hints set no record" {
  tab = open_tab("/")
  expect tab.count(css("nav .cleared")) == 0
  win_by_hints(tab)
  tab.click("Start over")
  tab.reload()
  expect tab.texts(css("nav .cleared")) == ["10 pm"] and tangle_count(tab) == 8
  expect not has_best(tab)
}

// The first shift's clear layout, but for one flip of panel A.
const one_flip_short = """
  \{"current":\{"shift":"ten_oclock"\},"entries":[\{"job":\{"shift":"ten_oclock"\},"standing":\{
  "poses":[\{"x":592,"y":1525,"turn":266\},\{"x":1252,"y":456,"turn":150\},
  \{"x":1623,"y":1545,"turn":217,"is_flipped":true\},\{"x":419,"y":603,"turn":33,"is_flipped":true\}],
  "move_count":4,"hint_count":0\}\}]\}
  """

// The layout under the drag is then clear, and the one that's shown isn't.
fn flip_while_dragging() -> BrowserTab {
  tab = open_tab("/")
  tab.store(:local, "logbook", one_flip_short)
  tab.reload()
  pull(tab, center(tab, "A"), (1800.0, 200.0))
  tab.press("f")
  wait(1s)
  expect tangle_count(tab) > 0 and effort(tab) == "5 moves"
  tab
}

test "a flip in the middle of a drag wins nothing if the panel is dropped in a tangle" {
  tab = flip_while_dragging()
  tab.pointer_up()
  expect tangle_count(tab) > 0 and effort(tab) == "6 moves"
  expect tab.count(css("nav .cleared")) == 0 and not has_best(tab)
}

test "a flip in the middle of a drag wins once the drag is given up" {
  tab = flip_while_dragging()
  each(tab.press("escape"), tab.fire_event(css("#board"), "lostpointercapture"), tab.reload())
  expect tab.is_visible("All lines clear") and tab.texts(css("nav .cleared")) == ["10 pm"]
  expect tab.texts(css("#best")) == ["Your best is 5 moves, with no hints."]
}

test "the last shift leads to a Quiet board, or to the overtime board that was left" {
  set_time_limit(180s)
  tab = open_shift("6 am")
  expect tab.attribute("6 am", "data-tip") == "First light"
  win_by_hints(tab)
  expect effort(tab) == "17 moves, 17 hints"
  expect tab.attribute("6 am", "data-tip") == "First light (cleared)"
  tab.click("Work overtime")
  expect tab.is_visible("Quiet overtime") and effort(tab) == "0 moves"
  expect tab.count(css(".panel")) == 6
  tab.click("Busy")
  flip(tab, ["A"])
  left = (layout(tab), wiring(tab))
  for label in ["6 am", "Work overtime"] { tab.click(label) }
  expect tab.is_visible("Busy overtime") and effort(tab) == "1 move"
  expect (layout(tab), wiring(tab)) == left
}

test "README.md's example clears the first shift, by keys alone" {
  set_time_limit(120s)
  tab = open_tab("/")
  for (letter, tabs, turns, left) in [
    ("A", 10, 5, 8), ("B", 1, 18, 6), ("C", 1, 10, 3), ("D", 1, 10, 0),
  ] {
    for key in List.filled(tabs, "tab") + List.filled(turns, "e") { tab.press(key) }
    expect is_picked(tab, letter) and tangle_count(tab) == left
  }

  expect tab.is_visible("All lines clear")
  expect tab.texts(css("#best")) == ["Your best is 4 moves, with no hints."]
}

fn briefing(tab: BrowserTab) -> Text { tab.texts(css(".briefing > p"))[0] }

test "tangling a won board brings back its briefing, and leaves its lamp and its best score" {
  set_time_limit(120s)
  tab = open_shift("10 pm")
  for (letter, turns) in [("A", 5), ("B", 18), ("C", 10), ("D", 10)] {
    press_on(tab, letter, List.filled(turns, "e"))
  }

  best: List<Text> = ["Your best is 4 moves, with no hints."]
  expect briefing(tab)
    == "Every line is clear. So far the night has lost a marrow, a goat and an operator."
  flip(tab, ["A"])
  expect briefing(tab).starts_with("No cord may cross another")
  expect tab.texts(css("nav .cleared")) == ["10 pm"] and tab.texts(css("#best")) == best
  flip(tab, ["A"])
  expect tab.is_visible("All lines clear") and effort(tab) == "6 moves"
  expect tab.texts(css("#best")) == best
}
