import test_tabs { css, open_tab }

with test_tabs

test "the torches are drawn where they give their heat" {
  tab = open_tab("/")
  expect tab.count(css(".torch")) == 4
  expect tab.attribute(css(".torch:first-child"), "transform") == "translate(480 130)"
}
