// What a player does, for the page tests to share. inspector.tests reads back what the page shows.
import json
import test_tabs { BrowserTab, css, open_blank_tab, wait }
import ../boards/shifts { Shift }
import ../rules/game { Standing }
import ../rules/logbook { Logbook }
import ../rules/panel { Pose }
import ./inspector { Xy, board, center, tangle_count }

// Opens a tab on the board whose lamp has this label, such as "11 pm" or "Extra". It's muted, since
// a test that makes a sound needs Chromium, and it has few frames, so that a wait is quick.
pub fn open_shift(label: Str) -> BrowserTab {
  tab = open_blank_tab()
  tab.store(:local, "muted", "true")
  tab.visit("/")
  tab.set_frame_rate(4)
  tab.click(label)
  tab
}

// Presses at one point of the board and moves to another, without letting go.
pub fn pull(tab: BrowserTab, from: Xy, to: Xy) {
  tab.point_at(css(board), from.0, from.1)
  tab.pointer_down()
  tab.point_at(css(board), to.0, to.1)
}

pub fn pick(tab: BrowserTab, letter: Str) {
  pull(tab, center(tab, letter), center(tab, letter))
  tab.pointer_up()
}

// Browsers do this after two quick presses, each by its own rules, even if one was a drag or a tap.
// The test browser does it only for `double_click`.
pub fn report_double_click(tab: BrowserTab, letter: Str) {
  tab.fire_event(css("[data-panel={letter}]"), "dblclick")
}

// Selects a panel as someone with a keyboard would.
pub fn focus_panel(tab: BrowserTab, letter: Str) {
  tab.focus(css("[aria-label=Panels] button", showing: "Panel {letter},"))
}

// Enter picks the panel even if its button already had the focus, as it may after Start over.
pub fn press_on(tab: BrowserTab, letter: Str, keys: [Str]) {
  focus_panel(tab, letter)
  tab.press("enter")
  for key in keys { tab.press(key) }
}

pub fn flip(tab: BrowserTab, letters: [Str]) {
  for letter in letters { press_on(tab, letter, ["f"]) }
}

pub fn follow_hint(tab: BrowserTab) {
  tab.click("Hint")
  tab.click("Take hint")
}

pub fn win_by_hints(tab: BrowserTab) {
  while tab.is_enabled("Hint") { follow_hint(tab) }
  wait(1s)
}

pub fn win_first_shift_by_hand(tab: BrowserTab) {
  puzzle = Shift.ten_oclock.deal()
  for i, letter in ["A", "B", "C", "D"] {
    degrees = puzzle.solution.panels[i].pose.turn - puzzle.start.panels[i].pose.turn
    press_on(tab, letter, List.filled(degrees.floor_mod(360) / 15, "e"))
  }
}

// Plays as a beginner would, by spinning a panel all the way round and stopping at its best angle.
pub fn turn_to_best(tab: BrowserTab, letter: Str) {
  focus_panel(tab, letter)
  var counts = List<Int>()
  for _ in 0..24 {
    counts.push(tangle_count(tab))
    tab.press("e")
  }

  while tangle_count(tab) != counts.min() { tab.press("e") }
}

// Opens a shift that was left with no moves or hints, but laid out like this.
pub fn open_laid_out(shift: Shift, poses: [Pose]) -> BrowserTab {
  var book = Logbook {}
  book.write(:shift(shift), Standing { poses, move_count: 0, hint_count: 0 }, false)
  tab = open_shift("10 pm")
  tab.store(:local, "logbook", json.encode(book))
  tab.reload()
  tab
}
