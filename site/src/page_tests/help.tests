// The help.
import test_tabs { css, open_tab, role }
import ./inspector { effort }

with test_tabs

test "the help lists the keys, which move nothing while it's open" {
  tab = open_tab("/")
  tab.click("How to play")
  expect tab.has_text(role(:dialog), "Turn over cluster")
  tab.press("f")
  tab.click("Back to the board")
  expect effort(tab) == "0 moves"
  tab.press("f")
  expect effort(tab) == "1 move"
}

test "the help says that a double tap flips" {
  tab = open_tab("/")
  tab.click("How to play")
  expect tab.texts(css(".moves dt"))[2] == "Flip"
  expect tab.texts(css(".moves dd"))[2].starts_with("Double-click or double-tap a panel.")
}

test "the help says how a hint works, and what it costs" {
  tab = open_tab("/")
  tab.click("How to play")
  expect tab.texts(css(".moves dt"))[4] == "Hint"
  for words in ["Take hint plays it", "must be flipped", "sets no best score", "close the hint"] {
    expect tab.has_text(role(:dialog), words)
  }
}

test "the help says that Undo takes back Start over" {
  tab = open_tab("/")
  tab.click("How to play")
  expect tab.texts(css(".moves dt"))[5] == "Start over"
  for words in ["Undo brings back your layout", "until you reload", "Redo starts over again"] {
    expect tab.texts(css(".moves dd"))[5].contains(words)
  }
}
