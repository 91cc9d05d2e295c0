// Starting over, and taking it back, as a player sees it.
import test_tabs { css, open_tab, wait }
import ./inspector {
  advice, corners, effort, expect_honest_figures, has_best, has_turned, heading, layout, offer,
  score, shows_back,
}
import ./player {
  flip, focus_panel, follow_hint, open_shift, press_on, win_by_hints, win_first_shift_by_hand,
}

with test_tabs

test "Start over doesn't ask, Undo goes back through it, and Redo starts over again" {
  tab = open_shift("11 pm")
  dealt = layout(tab)
  flip(tab, ["A"])
  one_flipped = layout(tab)
  flip(tab, ["B"])
  both_flipped = layout(tab)
  expect score(tab) == "12 tangles, 2 moves"
  tab.click("Start over")
  expect tab.count(css("dialog[open]")) == 0
  expect layout(tab) == dealt and score(tab) == "9 tangles, 0 moves"
  tab.click("Undo")
  expect layout(tab) == both_flipped and score(tab) == "12 tangles, 2 moves"
  expect_honest_figures(tab)
  tab.click("Undo")
  expect layout(tab) == one_flipped and effort(tab) == "1 move"
  for _ in 0..2 { tab.click("Redo") }
  expect layout(tab) == dealt and effort(tab) == "0 moves" and tab.is_disabled("Redo")
}

test "Undo takes back the moves since starting over first, and a new move ends what could be redone" {
  tab = open_shift("11 pm")
  flip(tab, ["A", "B"])
  put_away = layout(tab)
  tab.click("Start over")
  flip(tab, ["C"])
  since = layout(tab)
  expect effort(tab) == "1 move"
  for _ in 0..2 { tab.press("ctrl+z") }
  expect layout(tab) == put_away and effort(tab) == "2 moves"
  for _ in 0..2 { tab.press("ctrl+shift+z") }
  expect layout(tab) == since and effort(tab) == "1 move"
  for _ in 0..2 { tab.press("ctrl+z") }
  flip(tab, ["D"])
  expect score(tab) == "11 tangles, 3 moves" and tab.is_disabled("Redo")
}

// The button is disabled while it has the focus. Asking for reduced motion runs this in Chromium.
test "Ctrl+Z works straight after a press of Start over" {
  tab = open_shift("11 pm")
  tab.set_reduced_motion(true)
  flip(tab, ["A", "B"])
  each(tab.click("Start over"), tab.press_in("Start over", "enter"))
  expect effort(tab) == "0 moves"
  tab.press("ctrl+z")
  expect score(tab) == "12 tangles, 2 moves"
}

test "starting over is a step even if every panel is already where it was dealt" {
  tab = open_shift("11 pm")
  (dealt, was_back) = (layout(tab), shows_back(tab, "A"))
  flip(tab, ["A", "A"])
  expect layout(tab) == dealt and effort(tab) == "2 moves"
  tab.click("Start over")
  expect effort(tab) == "0 moves"
  tab.click("Undo")
  expect layout(tab) == dealt and effort(tab) == "2 moves"
  tab.click("Undo")
  wait(1s)
  expect shows_back(tab, "A") != was_back and effort(tab) == "1 move"
}

test "starting over ends a run of turns, even when it's undone" {
  tab = open_shift("11 pm")
  dealt = heading(tab, "A")
  press_on(tab, "A", ["e", "e"])
  expect score(tab) == "12 tangles, 1 move"
  for label in ["Start over", "Undo"] { tab.click(label) }
  press_on(tab, "A", ["e"])
  expect score(tab) == "15 tangles, 2 moves"
  tab.click("Undo")
  wait(1s)
  expect has_turned(tab, "A", dealt, 30.0) and score(tab) == "12 tangles, 1 move"
}

test "the game that Undo or Redo leaves is saved, but the history isn't" {
  tab = open_shift("11 pm")
  dealt = layout(tab)
  flip(tab, ["A", "B"])
  for label in ["Start over", "Undo"] { tab.click(label) }
  tab.reload()
  expect score(tab) == "12 tangles, 2 moves"
  tab.click("Start over")
  if each(false, true) {
    for label in ["Undo", "Redo"] { tab.click(label) }
  }

  if each(false, true) {
    for shift in ["10 pm", "11 pm"] { tab.click(shift) }
  } else {
    tab.reload()
  }

  expect layout(tab) == dealt and effort(tab) == "0 moves" and tab.is_disabled("Undo")
}

test "undoing Start over gives back a win, with its calls and its lamp" {
  set_time_limit(120s)
  tab = open_shift("10 pm")
  win_first_shift_by_hand(tab)
  (won, calls) = (layout(tab), tab.texts(css(".calls p")))
  tab.click("Start over")
  expect not tab.is_visible("All lines clear") and tab.texts(css(".calls p")) != calls
  tab.click("Undo")
  expect layout(tab) == won and score(tab) == "0 tangles, 4 moves"
  expect tab.is_visible("All lines clear") and tab.texts(css(".calls p")) == calls
  expect tab.texts(css("nav .cleared")) == ["10 pm"]
  expect tab.texts(css("#best")) == ["Your best is 4 moves, with no hints."]
  expect_honest_figures(tab)
}

test "a win by hints sets no best score when Undo or Redo brings it back" {
  tab = open_shift("10 pm")
  flip(tab, ["A"])
  tab.click("Start over")
  win_by_hints(tab)
  if each(false, true) {
    for label in ["Start over", "Undo"] { tab.click(label) }
  } else {
    while tab.is_enabled("Undo") { tab.click("Undo") }
    while tab.is_enabled("Redo") { tab.click("Redo") }
  }

  tab.reload()
  expect score(tab) == "0 tangles, 3 moves, 3 hints" and not has_best(tab)
}

test "a hint that's shown during a look at the dealt board counts after Undo, from either tab" {
  (tab, other) = (open_shift("10 pm"), open_shift("10 pm"))
  flip(tab, ["A", "A"])
  tab.click("Start over")
  each(tab, other).click("Hint")
  tab.click("Undo")
  expect effort(tab) == "2 moves, 1 hint" and effort(other) == "2 moves, 1 hint"
  win_first_shift_by_hand(tab)
  expect tab.is_visible("All lines clear") and not has_best(tab)
}

test "Redo gives a fresh game, with no offer or advice, and that game can set a best score" {
  (tab, other) = (open_shift("10 pm"), open_shift("10 pm"))
  flip(tab, ["A", "A"])
  for label in ["Hint", "Start over", "Undo"] { tab.click(label) }
  expect effort(tab) == "2 moves, 1 hint" and offer(tab) == "" and advice(tab) == ""
  press_on(tab, "B", [])
  for shown in [tab, other] {
    shown.click("Hint")
    expect offer(shown) != "" and advice(shown) != ""
  }

  tab.click("Redo")
  for shown in [tab, other] {
    expect effort(shown) == "0 moves" and offer(shown) == "" and advice(shown) == ""
  }

  expect tab.is_disabled("Flip") and tab.is_disabled("Start over")
  win_first_shift_by_hand(tab)
  expect score(tab) == "0 tangles, 4 moves" and has_best(tab)
}

test "a game with only a hint can be started over, and Undo brings the hint's count back" {
  tab = open_shift("11 pm")
  for label in ["Hint", "Start over"] { tab.click(label) }
  expect effort(tab) == "0 moves"
  tab.click("Undo")
  expect effort(tab) == "0 moves, 1 hint" and tab.is_disabled("Undo")
}

test "the advice follows Undo back to the layout that was put away" {
  tab = open_shift("11 pm")
  flip(tab, ["A"])
  for label in ["Start over", "Hint"] { tab.click(label) }
  expect advice(tab).ends_with("Flip at least 1 panel, such as A.")
  tab.click("Undo")
  expect advice(tab) == "The order of the sockets forces no flip." and offer(tab) == ""
}

test "starting over gives a fresh game, with no moves, no hints and nothing picked" {
  tab = open_tab("/")
  start = corners(tab, "A")
  expect tab.is_disabled("Start over")
  follow_hint(tab)
  focus_panel(tab, "A")
  tab.press("f")
  expect effort(tab) == "2 moves, 1 hint"
  tab.click("Start over")
  wait(1s)
  expect corners(tab, "A") == start and effort(tab) == "0 moves"
  expect tab.is_disabled("Start over") and tab.is_disabled("Flip")
}
