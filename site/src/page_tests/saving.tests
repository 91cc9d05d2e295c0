// What's saved, and what becomes of a save that's damaged or old.
import test_tabs { css, open_blank_tab, open_tab, wait }
import ./inspector {
  center, corners, effort, has_offer, has_ring, is_picked, offer, score, tangle_count,
}
import ./player { flip, focus_panel, open_shift, pull, win_by_hints }

with test_tabs

test "each board is as it was left, after a visit to another one and after a reload" {
  tab = open_tab("/")
  choice = each("11 pm", "Extra")
  tab.click(choice)
  focus_panel(tab, "B")
  for key in ["f", "e", "left", "h", "h"] { tab.press(key) }
  wait(1s)
  left = corners(tab, "B")
  tab.click("10 pm")
  expect effort(tab) == "0 moves"
  tab.click(choice)
  tab.reload()
  expect corners(tab, "B") == left and effort(tab) == "4 moves, 1 hint"
}

test "a drag that's cut short by a reload isn't saved" {
  tab = open_tab("/")
  before = center(tab, "A")
  pull(tab, before, (1000.0, 1000.0))
  tab.reload()
  expect center(tab, "A") == before
}

test "saved data that's damaged, or that doesn't fit the board, gives a fresh board" {
  tab = open_tab("/")
  tab.click("Hint")
  good = tab.stored(:local, "logbook") else panic("nothing was saved")
  damaged = each(
    "\{",
    good.replace(`"poses":[`, `"poses":[{"x":500,"y":500},`),
    good.replace(`"x":`, `"x":-`),
  )
  expect damaged != good
  tab.store(:local, "logbook", damaged)
  tab.reload()
  expect tangle_count(tab) == 8 and effort(tab) == "0 moves"
}

test "the game goes on when nothing can be saved" {
  tab = open_blank_tab()
  tab.set_storage_full(true)
  tab.visit("/")
  win_by_hints(tab)
  expect tab.is_visible("All lines clear")
}

// The first version of the page wrote this. Leave it as it is, since people still have such saves.
const old_logbook: Str = embed "old_logbook.json"

test "games that were won and saved by the first version are still won, with the same calls" {
  tab = open_tab("/")
  tab.store(:local, "logbook", old_logbook)
  tab.reload()
  expect tab.is_visible("All lines clear") and effort(tab) == "6 moves, 6 hints"
  expect tab.texts(css(".calls .ends"))
    == ["A–E", "C–E", "B–C", "B–D", "A–B", "A–C", "A–D", "A–F", "E–F"]
  expect tab.texts(css("#call-0 .parties")) == ["Palace to Vicarage"]
  expect tab.texts(css("#call-8 .parties")) == ["Belfry to Vicarage"]
  tab.click("10 pm")
  expect tab.is_visible("All lines clear") and effort(tab) == "4 moves, 4 hints"
  expect center(tab, "B") == (1252.0, 456.0) and tab.texts(css("nav .cleared")) == ["10 pm"]
}

test "a panel is already picked on a first visit, but not once there's a save" {
  tab = open_tab("/")
  expect tangle_count(tab) == 8 and is_picked(tab, "B")
  tab.press("f")
  expect score(tab) == "9 tangles, 1 move"
  tab.reload()
  expect score(tab) == "9 tangles, 1 move" and not has_ring(tab) and tab.is_disabled("Flip")
}

test "a board's own lamp changes nothing, but leaving it keeps only its layout and its counts" {
  tab = open_shift("11 pm")
  flip(tab, ["A"])
  tab.press("h")
  shown = "Move C as outlined, with no flip, to leave 6 tangles."
  expect offer(tab) == shown
  tab.click("11 pm")
  expect offer(tab) == shown and is_picked(tab, "A") and tab.is_enabled("Undo")
  for shift in ["10 pm", "11 pm"] { tab.click(shift) }
  expect effort(tab) == "1 move, 1 hint" and not has_offer(tab)
  expect not has_ring(tab) and tab.is_disabled("Undo")
}
