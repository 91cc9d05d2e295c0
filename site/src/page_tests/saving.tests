import random
import test_tabs { BrowserTab, css, open_blank_tab, open_tab, wait }
import ./inspector { center, corners, effort, has_best, tangle_count }
import ./player { flip, focus_panel, open_shift, pull, win_by_hints }

with test_tabs

test "each board is as it was left, after a visit to another one and after a reload" {
  tab = open_tab("/")
  choice = each("11 pm", "Extra")
  tab.click(choice)
  focus_panel(tab, "B")
  for key in ["f", "e", "left", "h", "h"] { tab.press(key) }
  wait(1s)
  left = corners(tab, "B")
  tab.click("10 pm")
  expect effort(tab) == "0 moves"
  tab.click(choice)
  tab.reload()
  expect corners(tab, "B") == left and effort(tab) == "4 moves, 1 hint"
}

test "a drag that's cut short by a reload isn't saved" {
  tab = open_tab("/")
  before = center(tab, "A")
  pull(tab, before, (1000.0, 1000.0))
  tab.reload()
  expect center(tab, "A") == before
}

test "a cleared shift's lamp stays lit after starting over, and hints set no record" {
  tab = open_tab("/")
  expect tab.count(css("nav .cleared")) == 0
  win_by_hints(tab)
  tab.click("Start over")
  tab.reload()
  expect tab.texts(css("nav .cleared")) == ["10 pm"] and tangle_count(tab) == 8
  expect not has_best(tab)
}

test "two tabs on different shifts keep each other's work" {
  set_time_limit(120s)
  (first, second) = (open_tab("/"), open_tab("/"))
  second.click("11 pm")
  while first.is_enabled("Hint") or second.is_enabled("Hint") {
    for tab in [first, second, first, second] { tab.press("h") }
  }

  expect first.is_visible("A missing marrow") and second.is_visible("Closing time")
  expect open_tab("/").texts(css("nav .cleared")) == ["10 pm", "11 pm"]
}

test "a move in a tab that was left open adds to the moves made in another" {
  (left_open, other) = (open_shift("10 pm"), open_shift("10 pm"))
  for key in ["e", "f", "left"] { other.press(key) }
  left_open.press("q")
  expect effort(open_tab("/")) == "4 moves"
}

test "a tab that was left on an old overtime board doesn't throw away the new one" {
  (left_open, other) = (open_shift("Extra"), open_shift("Extra"))
  other.click("Frantic")
  for tab in [other, other, left_open, left_open] { tab.press("h") }
  later = open_tab("/")
  expect later.is_visible("Frantic overtime") and effort(later) == "2 moves, 2 hints"
}

type Errand = flip | visit_shift | visit_overtime | deal | reload

fn is_on_overtime(tab: BrowserTab) -> Bool { tab.count(css(".dealer")) == 1 }

test "whichever tab a move is made in, it's kept until its board is given up" {
  set_time_limit(180s)
  tabs = [open_shift("10 pm"), open_shift("10 pm")]
  var rng = random.new(1), shift_moves = 0, overtime_moves = 0
  for _ in 0..120 {
    tab = tabs[rng.below(2)]
    match Errand.all[rng.below(Errand.all.size)] {
      :flip => {
        flip(tab, ["A"])
        if is_on_overtime(tab) { overtime_moves += 1 } else { shift_moves += 1 }
      }
      :visit_shift => tab.click("10 pm")
      :visit_overtime => tab.click("Extra")
      :deal => {
        tab.click("Extra")
        tab.click("Quiet")
        if overtime_moves > 0 { tab.click("Yes, deal another") }
        overtime_moves = 0
      }
      :reload => tab.reload()
    }

    for shown in tabs {
      moves = if is_on_overtime(shown) { overtime_moves } else { shift_moves }
      expect effort(shown) == moves.with_noun("move", "moves")
    }
  }
}

test "a tab that was frozen catches up when it's shown again" {
  tab = open_shift("10 pm")
  tab.press("f")
  flipped = tab.stored(:local, "logbook")
  tab.click("Undo")
  tab.hide()
  tab.store(:local, "logbook", flipped, is_heard: false)
  tab.show()
  expect effort(tab) == "1 move"
}

test "another tab costs this one its undo history only by moving on the same board" {
  (tab, other) = (open_shift("10 pm"), open_shift("10 pm"))
  tab.press("f")
  other.click("11 pm")
  other.press("h")
  other.click("10 pm")
  expect tab.is_enabled("Undo")
  other.press("h")
  expect tab.is_enabled("Undo") and effort(tab) == "1 move, 1 hint"
  other.press("h")
  expect tab.is_disabled("Undo") and effort(tab) == "2 moves, 1 hint"
}

test "moves that couldn't be saved outlast another tab's save" {
  (tab, other) = (open_shift("10 pm"), open_shift("10 pm"))
  tab.press("f")
  tab.set_storage_full(true)
  tab.press("f")
  tab.set_storage_full(false)
  other.click("11 pm")
  expect effort(tab) == "2 moves"
}

test "saved data that's damaged, or that doesn't fit the board, gives a fresh board" {
  tab = open_tab("/")
  tab.click("Hint")
  good = tab.stored(:local, "logbook") else panic("nothing was saved")
  damaged = each(
    "\{",
    good.replace(`"poses":[`, `"poses":[{"x":500,"y":500},`),
    good.replace(`"x":`, `"x":-`),
  )
  expect damaged != good
  tab.store(:local, "logbook", damaged)
  tab.reload()
  expect tangle_count(tab) == 8 and effort(tab) == "0 moves"
}

test "the game goes on when nothing can be saved" {
  tab = open_blank_tab()
  tab.set_storage_full(true)
  tab.visit("/")
  win_by_hints(tab)
  expect tab.is_visible("All lines clear")
}

// The first version of the page wrote this. Leave it as it is, since people still have such saves.
const old_logbook: Str = embed "old_logbook.json"

test "games that were won and saved by the first version are still won, with the same calls" {
  tab = open_tab("/")
  tab.store(:local, "logbook", old_logbook)
  tab.reload()
  expect tab.is_visible("All lines clear") and effort(tab) == "6 moves, 6 hints"
  expect tab.texts(css(".calls .ends"))
    == ["A–E", "C–E", "B–C", "B–D", "A–B", "A–C", "A–D", "A–F", "E–F"]
  expect tab.texts(css("#call-0 .parties")) == ["Palace to Vicarage"]
  expect tab.texts(css("#call-8 .parties")) == ["Belfry to Vicarage"]
  tab.click("10 pm")
  expect tab.is_visible("All lines clear") and effort(tab) == "4 moves, 4 hints"
  expect center(tab, "B") == (1252.0, 456.0) and tab.texts(css("nav .cleared")) == ["10 pm"]
}

// The first shift's clear layout, but for one flip of panel A.
const one_flip_short = """
  \{"current":\{"shift":"ten_oclock"\},"entries":[\{"job":\{"shift":"ten_oclock"\},"standing":\{
  "poses":[\{"x":592,"y":1525,"turn":266\},\{"x":1252,"y":456,"turn":150\},
  \{"x":1623,"y":1545,"turn":217,"is_flipped":true\},\{"x":419,"y":603,"turn":33,"is_flipped":true\}],
  "move_count":4,"hint_count":0\}\}]\}
  """

// The layout under the drag is then clear, and the one that's shown isn't.
fn flip_while_dragging() -> BrowserTab {
  tab = open_tab("/")
  tab.store(:local, "logbook", one_flip_short)
  tab.reload()
  pull(tab, center(tab, "A"), (1800.0, 200.0))
  tab.press("f")
  wait(1s)
  expect tangle_count(tab) > 0 and effort(tab) == "5 moves"
  tab
}

test "a flip in the middle of a drag wins nothing if the panel is dropped in a tangle" {
  tab = flip_while_dragging()
  tab.pointer_up()
  expect tangle_count(tab) > 0 and effort(tab) == "6 moves"
  expect tab.count(css("nav .cleared")) == 0 and not has_best(tab)
}

test "a flip in the middle of a drag wins once the drag is given up" {
  tab = flip_while_dragging()
  each(tab.press("escape"), tab.fire_event(css("#board"), "lostpointercapture"), tab.reload())
  expect tab.is_visible("All lines clear") and tab.texts(css("nav .cleared")) == ["10 pm"]
  expect tab.texts(css("#best")) == ["Your best is 5 moves, with no hints."]
}
