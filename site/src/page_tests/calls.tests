// The list of calls, and the earpiece.
import test_tabs { becomes_true, css, open_tab, wait }
import ./inspector { effort, expect_honest_figures, tangle_count }
import ./player { focus_panel, follow_hint, open_shift, press_on }

with test_tabs

test "a selected panel picks out its own cords and calls" {
  tab = open_tab("/")
  expect tab.texts(css(".calls .ends")) == ["B–D", "A–B", "A–D", "B–C", "A–C"]
  focus_panel(tab, "C")
  expect tab.texts(css(".calls .picked .ends")) == ["B–C", "A–C"]
  expect tab.count(css(".cord.picked")) == 2 and tab.count(css(`[data-cord="3"].picked`)) == 1
}

test "pointing at a call traces its cord, in place of the selected panel's" {
  tab = open_tab("/")
  tab.hover(css("#call-2"))
  expect tab.attribute(css(".cord.picked"), "data-cord") == "2"
  tab.hover(css("h1"))
  expect tab.texts(css(".calls .picked .ends")) == ["B–D", "A–B", "B–C"]
}

test "the earpiece has the call that just came clear, and loses it when it's tangled again" {
  tab = open_tab("/")
  tab.resize(390, 800)
  tab.click("2 am")
  expect tab.count(css(".earpiece .call")) == 0
  focus_panel(tab, "A")
  tab.press("c")
  expect tab.texts(css(".earpiece .says")) == ["A motorcycle has stopped at Nurse Edie's!"]
  tab.click("Undo")
  expect tab.count(css(".earpiece .call")) == 0
}

test "the down arrow scrolls the list of calls, and leaves the last panel where it is" {
  tab = open_tab("/")
  tab.click("6 am")
  focus_panel(tab, "L")
  while not tab.is_focused("Chatter") { tab.press("tab") }
  top = tab.bounding_box(css("#call-0")).y
  tab.press("down")
  expect effort(tab) == "0 moves"
  expect becomes_true(5s, () => tab.bounding_box(css("#call-0")).y < top)
}

test "beside the board, the list scrolls inside its own box to show each call that comes clear" {
  set_time_limit(120s)
  tab = open_tab("/")
  tab.set_reduced_motion(true)
  tab.resize(1280, 600)
  tab.click("4 am")
  var tops = Set<Text>()
  while tab.is_enabled("Hint") {
    follow_hint(tab)
    says = tab.texts(css(".earpiece .says")).first() else continue
    (list, call) = (tab.bounding_box("Chatter"), tab.bounding_box(css(".calls li", showing: says)))
    expect list.y - 1.0 <= call.y and call.y + call.height <= list.y + list.height + 1.0
    tops.add((list.y - tab.bounding_box(css("#call-0")).y).to_fixed(0))
  }

  expect tops.size >= 3
}

test "hints clear the board, and a call can be read only once its cord is clear" {
  tab = open_tab("/")
  expect not tab.has_text(css(".calls"), "kidnapped")
  while tab.is_enabled("Hint") {
    follow_hint(tab)
    wait(1s)
    expect_honest_figures(tab)
  }

  expect tab.texts(css("#tangle-count")) == ["0 tangles"]
  expect tab.texts(css("#call-0 p"))
    == ["Constable, my prize marrow has been kidnapped.", "When did you last speak to it, sir?"]
  expect tab.is_visible("Panel A, 0 cords tangled")
}

test "no key that scrolls is a move while the focus is in something to read" {
  tab = open_tab("/")
  each(tab.focus("Chatter"), tab.click("How to play"))
  for key in ["up", "down", "left", "right", "pageup", "pagedown", "home", "end"] {
    tab.press(key)
    expect (key, effort(tab)) == (key, "0 moves")
  }
}

test "a screen reader finds each panel's tangled cords, and only static on a tangled call" {
  set_time_limit(120s)
  tab = open_shift("10 pm")
  (panels, static) = (css("[aria-label=Panels] button"), css(".calls .sr-only"))
  expect tab.texts(panels) == ["A", "B", "C", "D"].map(letter => "Panel {letter}, 2 cords tangled")
  expect tab.texts(static) == List.filled(4, "Only static.")
  for (letter, turns) in [("A", 5), ("B", 18), ("C", 10)] {
    press_on(tab, letter, List.filled(turns, "e"))
  }

  expect tangle_count(tab) == 3
  expect tab.texts(panels) == [
    "Panel A, 1 cord tangled",
    "Panel B, 1 cord tangled",
    "Panel C, 0 cords tangled",
    "Panel D, 2 cords tangled",
  ]
  expect tab.texts(static) == List.filled(2, "Only static.")
  expect tab.count(css(".calls [aria-hidden=true]")) == 2
}
