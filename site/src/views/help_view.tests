import test_tabs { open_tab, role }
import ../inspector { effort }

with test_tabs

test "the help lists the keys, which move nothing while it's open" {
  tab = open_tab("/")
  tab.click("How to play")
  expect tab.has_text(role(:dialog), "Turn over cluster")
  tab.press("f")
  tab.click("Back to the board")
  expect effort(tab) == "0 moves"
  tab.press("f")
  expect effort(tab) == "1 move"
}

test "the sound stays off after a reload" {
  tab = open_tab("/")
  expect tab.attribute("Sound", "aria-pressed") == "true"
  tab.click("Sound")
  tab.reload()
  expect tab.attribute("Sound", "aria-pressed") == "false"
}
