import test_tabs { css, open_tab }
import ./inspector { expect_honest_figures }

with test_tabs

test "the first board is drawn tangled, and its figures match the drawing" {
  tab = open_tab("/")
  expect tab.count(css(".panel")) == 4 and tab.count(css(".cord")) == 5
  expect tab.texts(css("#tangle-count")) == ["8 tangles"]
  expect_honest_figures(tab)
}
