// The offer and the advice. other_tabs.tests has how they follow another tab.
import test_tabs { BrowserTab, css, wait }
import ../boards/shifts { Shift }
import ./inspector {
  center, effort, expect_advice, expect_honest_figures, has_advice, has_best, has_offer, is_picked,
  letters_in, offer, offered_outlines, outlines, shows_back, tangle_count,
}
import ./player {
  flip, focus_panel, open_laid_out, open_shift, pick, pull, win_by_hints, win_first_shift_by_hand,
}

with test_tabs

fn offered_count(tab: BrowserTab) -> Int {
  words = offer(tab).split(' ').list()
  words[words.size - 2].to_int() else panic("the offer has no count")
}

test "a hint moves nothing until it's taken, and Undo takes it back" {
  tab = open_shift("4 am")
  dealt = outlines(tab)
  tab.click("Hint")
  wait(1s)
  expect outlines(tab) == dealt and tangle_count(tab) == 37 and effort(tab) == "0 moves, 1 hint"
  (promised, count) = (offered_outlines(tab), offered_count(tab))
  expect count < 37 and promised != dealt
  expect_advice(tab, "3 panels, such as C, F and G")
  pick(tab, "B")
  tab.click("Take hint")
  wait(1s)
  expect outlines(tab) == promised and tangle_count(tab) == count
  expect effort(tab) == "1 move, 1 hint" and not has_offer(tab)
  tab.click("Undo")
  wait(1s)
  expect outlines(tab) == dealt and effort(tab) == "0 moves, 1 hint" and not has_offer(tab)
}

test "every offer on the way to a win names and outlines just what taking it does" {
  set_time_limit(240s)
  tab = open_shift("4 am")
  letters = tab.texts(css(".panel .letter")).sorted()
  while tangle_count(tab) > 0 {
    (before, were_back) = (outlines(tab), letters.map(letter => shows_back(tab, letter)))
    tab.press("h")
    (promised, count, sentence) = (offered_outlines(tab), offered_count(tab), offer(tab))
    expect count < tangle_count(tab)
    (moving, some(flipping)) = sentence.cut_text(" as outlined") else panic("bad sentence")
    tab.press("h")
    wait(1s)
    expect outlines(tab) == promised and tangle_count(tab) == count
    for i, letter in letters {
      expect letters_in(moving).has(letter) == (promised[i] != before[i])
      expect letters_in(flipping).has(letter) == (shows_back(tab, letter) != were_back[i])
    }
  }

  expect_honest_figures(tab)
}

type Withdrawal =
  | turn
  | more_of_a_run
  | flip
  | undo
  | redo
  | drag
  | drag_given_up
  | other_board
  | start_over
  | reload

test "a move or a drag withdraws the offer, and leaving the game closes the advice as well" {
  set_time_limit(240s)
  tab = open_shift("11 pm")
  focus_panel(tab, "A")
  way = each(Withdrawal.all)
  for key in ["f", "left"] + (if way is :redo { ["ctrl+z"] } else { [] }) + ["h"] { tab.press(key) }
  wait(1s)
  expect has_offer(tab)
  match way {
    :turn => tab.press("e")
    :more_of_a_run => tab.press("left")
    :flip => tab.press("f")
    :undo => tab.click("Undo")
    :redo => tab.click("Redo")
    :drag | :drag_given_up => pull(tab, center(tab, "C"), (1000.0, 1000.0))
    :other_board => for shift in ["10 pm", "11 pm"] { tab.click(shift) }
    :start_over => tab.click("Start over")
    :reload => tab.reload()
  }

  if way is :drag_given_up { tab.press("escape") }
  expect not has_offer(tab)
  expect has_advice(tab) == (way is not :other_board | :start_over | :reload)
}

test "picking a panel or a cluster leaves the offer, and so does a key that changes nothing" {
  tab = open_shift("2 am")
  focus_panel(tab, "A")
  for _ in 0..20 { tab.press("up") }
  tab.press("h")
  shown = offer(tab)
  tab.press("up")
  tab.press("g")
  pick(tab, "D")
  expect has_offer(tab) and offer(tab) == shown and effort(tab) == "1 move, 1 hint"
}

test "the offer and the advice appear in a status that a screen reader already knows of" {
  tab = open_shift("11 pm")
  status = css(".hint [role=status]")
  expect tab.count(status) == 1 and tab.texts(css(".hint [role=status] p")).is_empty()
  expect tab.attribute("Hint", "data-tip")
    == "Show a move that leaves fewer tangles, and the flips needed"
  tab.press("h")
  expect tab.has_text(status, offer(tab)) and offer(tab).ends_with(" tangles.")
  expect tab.has_text(status, "Flip at least 1 panel")
  expect tab.attribute("Take hint", "data-tip") == "Play the move that's outlined"
}

test "the advice outlasts the offer, and follows every flip, undo and redo" {
  set_time_limit(120s)
  tab = open_shift("6 am")
  tab.press("h")
  expect_advice(tab, "3 panels, such as A, E and L")
  flip(tab, ["L"])
  expect not has_offer(tab)
  expect_advice(tab, "2 panels, such as A and E")
  flip(tab, ["I"])
  expect_advice(tab, "3 panels, such as A, E and I")
  tab.click("Undo")
  tab.click("Redo")
  expect_advice(tab, "3 panels, such as A, E and I")
  tab.click("Undo")
  flip(tab, ["A"])
  expect_advice(tab, "1 panel, such as E")
  flip(tab, ["E"])
  expect_advice(tab, none)
  expect effort(tab) == "3 moves, 1 hint"
}

test "the early shifts need one flip or none" {
  (shift, to_flip) = each(
    ("10 pm", none),
    ("11 pm", some("1 panel, such as A")),
    ("12 am", some("1 panel, such as B")),
    ("2 am", none),
  )
  tab = open_shift(shift)
  tab.press("h")
  expect_advice(tab, to_flip.map(it => it[..]))
}

test "one turn from the mirror image of the dealer's layout, a hint wins and closes the advice" {
  var poses =
    Shift.first_light.deal().solution.poses().map(it => it.flipped().moved_to(2000 - it.x, it.y))
  poses[0] = poses[0].turned(120)
  tab = open_laid_out(:first_light, poses)
  expect tangle_count(tab) == 4
  tab.press("h")
  expect offer(tab) == "Turn A as outlined, with no flip, to leave 0 tangles." and has_advice(tab)
  tab.press("h")
  expect tab.is_visible("All lines clear") and not has_advice(tab)
  tab.click("Undo")
  expect tangle_count(tab) == 4 and not has_advice(tab)
}

test "a hint that's closed or reloaded away still counts, and the game sets no best score" {
  set_time_limit(120s)
  tab = open_shift("10 pm")
  focus_panel(tab, "A")
  tab.press("h")
  expect has_offer(tab) and has_advice(tab)
  each(tab.press("escape"), tab.click("Close hint"))
  expect not has_offer(tab) and not has_advice(tab) and is_picked(tab, "A")
  tab.press("h")
  tab.reload()
  expect not has_offer(tab) and not has_advice(tab) and effort(tab) == "0 moves, 2 hints"
  win_first_shift_by_hand(tab)
  expect tab.is_visible("All lines clear") and effort(tab) == "4 moves, 2 hints"
  expect tab.texts(css("nav .cleared")) == ["10 pm"] and not has_best(tab)
}

test "Escape gives up a drag, then closes the hint, and then drops the selection" {
  tab = open_shift("10 pm")
  tab.press("h")
  pull(tab, center(tab, "A"), (1000.0, 1000.0))
  tab.press("escape")
  tab.pointer_up()
  wait(1s)
  expect has_advice(tab) and is_picked(tab, "A") and center(tab, "A") == (592.0, 1525.0)
  tab.press("escape")
  expect not has_advice(tab) and is_picked(tab, "A")
  tab.press("escape")
  expect not is_picked(tab, "A")

  // It needs no selection, and isn't used up by the button's tip.
  tab.click("Hint")
  wait(1s)
  tab.press("escape")
  expect not has_offer(tab) and not has_advice(tab)
}

test "a drag that passes through a clear layout leaves the advice open" {
  tab = open_shift("10 pm")
  win_by_hints(tab)
  home = center(tab, "A")
  pull(tab, home, (1800.0, 200.0))
  tab.pointer_up()
  tab.press("h")
  pull(tab, center(tab, "A"), home)
  expect tangle_count(tab) == 0 and has_advice(tab)
  tab.pointer_up()
  expect tab.is_visible("All lines clear") and not has_advice(tab)
}
