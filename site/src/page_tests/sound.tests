// Which sounds are played, and when.
import test_tabs { BrowserTab, css, open_tab, wait }
import ../state/sound { Sound, Speaker }
import ./inspector { board, center }
import ./player { pick, pull, win_by_hints }

shared type Ear { heard: List<Sound> = [] }

Ear is Speaker {
  fn play(edit self, sound: Sound) { @heard.push(sound) }
}

with test_tabs, Speaker = Ear {}

test "each hint that's taken knocks, the last one rings the telephone, and Sound turns it all off" {
  tab = open_tab("/")
  win_by_hints(tab)
  expect Speaker.heard.count(it => it is :knock) == 3 and Speaker.heard.last() == Sound.ring
  so_far = Speaker.heard.size
  tab.click("Sound")
  tab.click("Undo")
  tab.click("Redo")
  expect Speaker.heard.size == so_far
}

// Wins, and then leaves the board one flip of panel A short, with that panel dragged into a tangle.
fn drag_one_flip_short() -> BrowserTab {
  tab = open_tab("/")
  win_by_hints(tab)
  pick(tab, "A")
  tab.press("f")
  wait(1s)
  pull(tab, center(tab, "A"), (1800.0, 200.0))
  tab
}

fn rings() -> Size { Speaker.heard.count(it => it is :ring) }

test "the telephone rings for a win that's uncovered by giving up a drag" {
  tab = drag_one_flip_short()
  tab.press("f")
  tab.press("escape")
  expect tab.is_visible("All lines clear") and rings() == 2
}

type Ending = escape | lost | dropped_here | dropped_home

test "however a drag ends, nothing chimes before it does, and it rings just if the board is won" {
  set_time_limit(180s)
  tab = drag_one_flip_short()
  so_far = Speaker.heard.size
  for _ in 0..each(1, 2) { tab.press("f") }
  expect Speaker.heard[so_far..].all(it => it is :knock)
  match each(Ending.escape, Ending.lost, Ending.dropped_here, Ending.dropped_home) {
    :escape => tab.press("escape")
    :lost => tab.fire_event(css(board), "lostpointercapture")
    :dropped_here => {}
    :dropped_home => tab.point_at(css(board), 610.0, 1525.0)
  }

  tab.pointer_up()
  expect rings() == 1 + Int(tab.is_visible("All lines clear"))
}

test "the sound stays off after a reload" {
  tab = open_tab("/")
  expect tab.attribute("Sound", "aria-pressed") == "true"
  tab.click("Sound")
  tab.reload()
  expect tab.attribute("Sound", "aria-pressed") == "false"
}
