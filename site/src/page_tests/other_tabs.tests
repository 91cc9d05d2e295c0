// How a tab follows what other tabs do to its board.
import random
import test_tabs { BrowserTab, css, open_tab, wait }
import ../boards/shifts { Shift }
import ./inspector {
  effort, expect_advice, has_advice, has_best, has_offer, layout, offer, outlines, score,
}
import ./player { flip, focus_panel, open_laid_out, open_shift, win_by_hints }

with test_tabs

test "two tabs on different shifts keep each other's work" {
  set_time_limit(120s)
  (first, second) = (open_tab("/"), open_tab("/"))
  second.click("11 pm")
  while first.is_enabled("Hint") or second.is_enabled("Hint") {
    for tab in [first, second, first, second] { tab.press("h") }
  }

  expect first.is_visible("A missing marrow") and second.is_visible("Closing time")
  expect open_tab("/").texts(css("nav .cleared")) == ["10 pm", "11 pm"]
}

test "a move in a tab that was left open adds to the moves made in another" {
  (left_open, other) = (open_shift("10 pm"), open_shift("10 pm"))
  for key in ["e", "f", "left"] { other.press(key) }
  left_open.press("q")
  expect effort(open_tab("/")) == "4 moves"
}

test "a tab that was left on an old overtime board doesn't throw away the new one" {
  (left_open, other) = (open_shift("Extra"), open_shift("Extra"))
  other.click("Frantic")
  for tab in [other, other, left_open, left_open] { tab.press("h") }
  later = open_tab("/")
  expect later.is_visible("Frantic overtime") and effort(later) == "2 moves, 2 hints"
}

type Errand = flip | visit_shift | visit_overtime | deal | reload

fn is_on_overtime(tab: BrowserTab) -> Bool { tab.count(css(".dealer")) == 1 }

test "whichever tab a move is made in, it's kept until its board is given up" {
  set_time_limit(180s)
  tabs = [open_shift("10 pm"), open_shift("10 pm")]
  var rng = random.new(1), shift_moves = 0, overtime_moves = 0
  for _ in 0..120 {
    tab = tabs[rng.below(2)]
    match Errand.all[rng.below(Errand.all.size)] {
      :flip => {
        flip(tab, ["A"])
        if is_on_overtime(tab) { overtime_moves += 1 } else { shift_moves += 1 }
      }
      :visit_shift => tab.click("10 pm")
      :visit_overtime => tab.click("Extra")
      :deal => {
        tab.click("Extra")
        tab.click("Quiet")
        if overtime_moves > 0 { tab.click("Yes, deal another") }
        overtime_moves = 0
      }
      :reload => tab.reload()
    }

    for shown in tabs {
      moves = if is_on_overtime(shown) { overtime_moves } else { shift_moves }
      expect effort(shown) == moves.with_noun("move", "moves")
    }
  }
}

test "a tab that was frozen catches up when it's shown again" {
  tab = open_shift("10 pm")
  tab.press("f")
  flipped = tab.stored(:local, "logbook")
  tab.click("Undo")
  tab.hide()
  tab.store(:local, "logbook", flipped, is_heard: false)
  tab.show()
  expect effort(tab) == "1 move"
}

test "another tab costs this one its undo history only by moving on the same board" {
  (tab, other) = (open_shift("10 pm"), open_shift("10 pm"))
  tab.press("f")
  other.click("11 pm")
  other.press("h")
  other.click("10 pm")
  expect tab.is_enabled("Undo")
  other.press("h")
  expect tab.is_enabled("Undo") and effort(tab) == "1 move, 1 hint"
  other.press("h")
  expect tab.is_disabled("Undo") and effort(tab) == "2 moves, 1 hint"
}

test "moves that couldn't be saved outlast another tab's save" {
  (tab, other) = (open_shift("10 pm"), open_shift("10 pm"))
  tab.press("f")
  tab.set_storage_full(true)
  tab.press("f")
  tab.set_storage_full(false)
  other.click("11 pm")
  expect effort(tab) == "2 moves"
}

test "another tab follows Start over, Undo and Redo, and its own move ends this tab's history" {
  (first, second) = (open_shift("11 pm"), open_shift("11 pm"))
  dealt = layout(second)
  flip(first, ["A", "B"])
  first.click("Start over")
  expect layout(second) == dealt and effort(second) == "0 moves"
  first.click("Undo")
  expect score(second) == "12 tangles, 2 moves" and second.is_disabled("Undo")
  first.click("Redo")
  expect layout(second) == dealt and effort(second) == "0 moves" and first.is_enabled("Undo")
  flip(second, ["C"])
  expect effort(first) == "1 move" and first.is_disabled("Undo")
}

test "a move in another tab withdraws the offer, and the advice follows it" {
  set_time_limit(120s)
  (first, second) = (open_shift("12 am"), open_shift("12 am"))
  first.press("h")
  focus_panel(second, "C")
  second.press("left")
  slid = outlines(second)
  expect outlines(first) == slid and not has_offer(first)
  expect_advice(first, "1 panel, such as B")
  first.press("h")
  wait(1s)
  expect outlines(first) == slid and has_offer(first) and effort(first) == "1 move, 2 hints"
  flip(second, ["B"])
  expect_advice(first, none)
  expect not has_advice(second)
}

test "a hint in another tab is counted here, and leaves this tab's offer to be taken" {
  (first, second) = (open_shift("12 am"), open_shift("12 am"))
  for tab in [first, second] { tab.press("h") }
  expect has_offer(first) and offer(first) == offer(second) and effort(first) == "0 moves, 2 hints"
  first.press("h")
  expect effort(second) == "1 move, 2 hints" and not has_offer(second)
}

type Ending = started_over | won | dealt_again

test "the hint closes when another tab starts the board over, wins it or deals another" {
  set_time_limit(120s)
  (first, second) = (open_shift("Extra"), open_shift("Extra"))
  first.press("h")
  expect has_offer(first) and has_advice(first)
  match each(Ending.all) {
    :started_over => second.click("Start over")
    :won => win_by_hints(second)
    :dealt_again => for label in ["Quiet", "Yes, deal another"] { second.click(label) }
  }

  expect not has_offer(first) and not has_advice(first)
}

test "a win by hand sets no best score if a hint was shown in another tab" {
  var poses = Shift.ten_oclock.deal().solution.poses()
  poses[0] = poses[0].flipped()
  (playing, peeking) = (open_laid_out(:ten_oclock, poses), open_shift("10 pm"))
  has_peeked = each(true, false)
  if has_peeked { peeking.press("h") }
  flip(playing, ["A"])
  expect playing.is_visible("All lines clear") and has_best(playing) == not has_peeked
}
