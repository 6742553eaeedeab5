import test_tabs { css, open_tab }

test "the page draws the first level" with test_tabs {
  tab = open_tab("/")
  expect tab.count(css(".taxi")) == 20 and tab.count(css(".gap")) == 6
}
