import test_tabs { css }
import ../steps { clock_in, switch_off }

with test_tabs

test "a double click on Wait for mail stops at Dev's complaint, and a separate click goes on" {
  tab = clock_in()
  switch_off(tab, "DOT")
  tab.double_click("Wait for mail")
  expect tab.texts(css(".today b")) == ["Mon 11 Jan"]
  expect tab.texts(css(".inbox button:has(.badge) .sender")) == ["Dev"]

  tab.click("Wait for mail")
  expect tab.texts(css(".today b")) == ["Mon 25 Jan"]
}

test "Next week counts both halves of a double click" {
  tab = clock_in()
  tab.double_click("Next week")
  expect tab.texts(css(".today b")) == ["Mon 18 Jan"]
}
