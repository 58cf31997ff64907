import test_tabs { css, open_tab }

with test_tabs

test "the basement starts with everything running and plugged in" {
  tab = open_tab("/")
  expect tab.count(css(".unit")) == 16 and tab.count(css(".unit.off")) == 0
  expect tab.count(css(".wire")) == 32 and tab.count(css(".wire.loose")) == 0
}
