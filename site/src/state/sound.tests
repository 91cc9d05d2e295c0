import test_tabs { BrowserTab, open_tab, wait }
import ../inspector { center, pick, pull, win_by_hints }

shared type Ear { heard: List<Sound> = [] }

Ear is Speaker {
  fn play(edit self, sound: Sound) { @heard.push(sound) }
}

with test_tabs, Speaker = Ear {}

test "each hint knocks, the last one rings the telephone, and Sound turns it all off" {
  tab = open_tab("/")
  win_by_hints(tab)
  expect Speaker.heard.count(it => it is :knock) == 4 and Speaker.heard.last() == Sound.ring
  so_far = Speaker.heard.size
  tab.click("Sound")
  tab.click("Undo")
  tab.click("Redo")
  expect Speaker.heard.size == so_far
}

// Wins, and then leaves the board one flip of panel A short, with that panel dragged into a tangle.
fn drag_one_flip_short() -> BrowserTab {
  tab = open_tab("/")
  win_by_hints(tab)
  pick(tab, "A")
  tab.press("f")
  wait(1s)
  pull(tab, center(tab, "A"), (1800.0, 200.0))
  tab
}

fn rings() -> Size { Speaker.heard.count(it => it is :ring) }

test "the telephone rings for a win that's uncovered by giving up a drag" {
  tab = drag_one_flip_short()
  tab.press("f")
  tab.press("escape")
  expect tab.is_visible("All lines clear") and rings() == 2
}
