import test_tabs { css }
import ../steps { clock_in, open_app, pass_weeks, switch_off }

with test_tabs

test "a silence is a notice that stops changing, with no ticket" {
  tab = clock_in()
  open_app(tab, "Noticeboard")
  expect tab.count(css(".note")) == 6 and tab.count(css(".stale")) == 0
  pass_weeks(tab, 1)
  switch_off(tab, "PIGEON")
  pass_weeks(tab, 1)
  expect tab.texts(css(".stale small")) == ["Stan, Fri 8 Jan", "Nobody has changed this one."]
  expect tab.texts(css(".note-chess small")) == ["Wilf, Thu 14 Jan"]
  expect tab.count(css(".dock .count")) == 0

  tab.click("Switch on")
  pass_weeks(tab, 1)
  expect tab.count(css(".stale")) == 0 and tab.is_visible("Stan, Fri 22 Jan")
}
