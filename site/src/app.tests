import test_tabs { css, open_tab, wait }

with test_tabs

test "the buffalo walks" {
  tab = open_tab("/")
  leg = tab.attribute(css(".part-fore_shin"), "transform")
  wait(500ms)
  expect leg is not none and tab.attribute(css(".part-fore_shin"), "transform") != leg
}
