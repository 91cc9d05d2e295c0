import test_tabs { css, open_tab }
import ./inspector { expect_honest_figures }

with test_tabs

test "the first board is drawn tangled, and its figures match the drawing" {
  tab = open_tab("/")
  expect tab.count(css(".panel")) == 4 and tab.count(css(".cord")) == 5
  expect tab.texts(css("#tangle-count")) == ["8 tangles"]
  expect_honest_figures(tab)
}

test "the board and its buttons fit in the window, on a phone, a tablet and a laptop" {
  set_time_limit(120s)
  (width, height) =
    each((390, 800), (360, 720), (768, 1024), (844, 390), (1000, 700), (1366, 650), (1920, 1080))
  tab = open_tab("/")
  tab.resize(width, height)
  tab.click("6 am")
  tools = tab.bounding_box(css(".tools"))
  expect not tab.overflows_horizontally(css(".tools"))
  expect not tab.overflows_horizontally(css("html")) and tools.y + tools.height <= F64(height)
}

test "random use never breaks the page, or parts its figures from its drawing" {
  set_time_limit(180s)
  tab = open_tab("/")
  tab.run_random_steps(60)
  tab.reload()
  expect_honest_figures(tab)
}
