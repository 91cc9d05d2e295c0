import test_tabs { BrowserTab, css, open_blank_tab, role, wait }
import ../inspector {
  center, effort, expect_honest_figures, focus_panel, offer, offered_outlines, outlines, pick, pull,
  shows_back, tangle_count,
}

with test_tabs

fn open_shift(shift: Str) -> BrowserTab {
  tab = open_blank_tab()
  tab.store(:local, "muted", "true")
  tab.visit("/")
  tab.set_frame_rate(4)
  tab.click(shift)
  tab
}

fn offered_count(tab: BrowserTab) -> Int {
  words = offer(tab).split(' ').list()
  words[words.size - 2].to_int() else panic("the offer has no count")
}

fn has_offer(tab: BrowserTab) -> Bool {
  is_shown = tab.count(css("#offer")) == 1
  expect tab.count(css(".offer")) == Int(is_shown)
  expect tab.texts(css(".tool-hint")) == [if is_shown { "Take hint" } else { "Hint" }]
  is_shown
}

test "a hint moves nothing until it's taken, and Undo takes it back" {
  tab = open_shift("4 am")
  dealt = outlines(tab)
  tab.click("Hint")
  wait(1s)
  expect outlines(tab) == dealt and tangle_count(tab) == 37 and effort(tab) == "0 moves, 1 hint"
  (promised, count) = (offered_outlines(tab), offered_count(tab))
  expect count < 37 and promised != dealt
  pick(tab, "B")
  tab.click("Take hint")
  wait(1s)
  expect outlines(tab) == promised and tangle_count(tab) == count
  expect effort(tab) == "1 move, 1 hint" and not has_offer(tab)
  tab.click("Undo")
  wait(1s)
  expect outlines(tab) == dealt and effort(tab) == "0 moves, 1 hint" and not has_offer(tab)
}

fn letters_in(text: Str) -> List<Text> {
  text.replace(",", "")
    .split(' ')
    .list()
    .filter(word => word.size == 1 and word[0] is 'A'..='Z')
    .map(word => copy word)
}

test "every offer on the way to a win names and outlines just what taking it does" {
  set_time_limit(240s)
  tab = open_shift("4 am")
  letters = tab.texts(css(".panel .letter")).sorted()
  while tangle_count(tab) > 0 {
    (before, were_back) = (outlines(tab), letters.map(letter => shows_back(tab, letter)))
    tab.press("h")
    (promised, count, sentence) = (offered_outlines(tab), offered_count(tab), offer(tab))
    expect count < tangle_count(tab)
    (moving, some(flipping)) = sentence.cut_text(" as outlined") else panic("bad sentence")
    tab.press("h")
    wait(1s)
    expect outlines(tab) == promised and tangle_count(tab) == count
    for i, letter in letters {
      expect letters_in(moving).has(letter) == (promised[i] != before[i])
      expect letters_in(flipping).has(letter) == (shows_back(tab, letter) != were_back[i])
    }
  }

  expect_honest_figures(tab)
}

type Withdrawal =
  | turn
  | more_of_a_run
  | flip
  | undo
  | redo
  | drag
  | drag_given_up
  | other_board
  | start_over
  | reload

test "any change to the layout withdraws the offer, as do a drag, another board and a fresh start" {
  set_time_limit(240s)
  tab = open_shift("11 pm")
  focus_panel(tab, "A")
  way = each(Withdrawal.all)
  for key in ["f", "left"] + (if way is :redo { ["ctrl+z"] } else { [] }) + ["h"] { tab.press(key) }
  wait(1s)
  expect has_offer(tab)
  match way {
    :turn => tab.press("e")
    :more_of_a_run => tab.press("left")
    :flip => tab.press("f")
    :undo => tab.click("Undo")
    :redo => tab.click("Redo")
    :drag | :drag_given_up => pull(tab, center(tab, "C"), (1000.0, 1000.0))
    :other_board => for shift in ["10 pm", "11 pm"] { tab.click(shift) }
    :start_over => for label in ["Start over", "Yes, start over"] { tab.click(label) }
    :reload => tab.reload()
  }

  if way is :drag_given_up { tab.press("escape") }
  expect not has_offer(tab)
}

test "picking a panel or a cluster leaves the offer, and so does a key that changes nothing" {
  tab = open_shift("2 am")
  focus_panel(tab, "A")
  for _ in 0..20 { tab.press("up") }
  tab.press("h")
  shown = offer(tab)
  tab.press("up")
  tab.press("g")
  pick(tab, "D")
  expect has_offer(tab) and offer(tab) == shown and effort(tab) == "1 move, 1 hint"
}

test "the offer appears in a status that a screen reader already knows of" {
  tab = open_shift("11 pm")
  status = css(".hint [role=status]")
  expect tab.count(status) == 1 and tab.texts(css(".hint [role=status] p")).is_empty()
  expect tab.attribute("Hint", "data-tip")
    == "Show a move that leaves fewer tangles, and the flips needed"
  tab.press("h")
  expect tab.has_text(status, offer(tab)) and offer(tab).ends_with(" tangles.")
  expect tab.attribute("Take hint", "data-tip") == "Play the move that's outlined"
}
