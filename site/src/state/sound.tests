import test_tabs { open_tab }
import ../inspector { win_by_hints }

shared type Ear { heard: List<Sound> = [] }

Ear is Speaker {
  fn play(edit self, sound: Sound) { @heard.push(sound) }
}

with test_tabs, Speaker = Ear {}

test "each hint knocks, the last one rings the telephone, and Sound turns it all off" {
  tab = open_tab("/")
  win_by_hints(tab)
  expect Speaker.heard.count(it => it is :knock) == 4 and Speaker.heard.last() == Sound.ring
  so_far = Speaker.heard.size
  tab.click("Sound")
  tab.click("Undo")
  tab.click("Redo")
  expect Speaker.heard.size == so_far
}
