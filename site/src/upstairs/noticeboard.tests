import test_tabs { css }
import ../steps { clock_in, open_app, pass_weeks, switch_off }

with test_tabs

test "a silence is a notice that stops changing, with no ticket" {
  tab = clock_in()
  open_app(tab, "Noticeboard")
  expect tab.count(css(".note")) == 6 and tab.count(css(".stale")) == 0
  pass_weeks(tab, 1)
  switch_off(tab, "PIGEON")
  pass_weeks(tab, 1)
  expect tab.texts(css(".stale small")) == ["Stan, Fri 8 Jan", "Nobody has changed this one."]
  expect tab.texts(css(".note-chess small")) == ["Wilf, Thu 14 Jan"]
  expect tab.count(css(".dock .count")) == 0

  tab.click("Switch on")
  pass_weeks(tab, 1)
  expect tab.count(css(".stale")) == 0 and tab.is_visible("Stan, Fri 22 Jan")
}

test "the rota gives the six busy months from the start" {
  tab = clock_in()
  open_app(tab, "Noticeboard")
  expect tab.texts(css(".rota li")) == [
    "May: Noor is drawing the autumn range.",
    "June: Kit is revising, for no reason.",
    "August: Joyce is covering everyone's holidays.",
    "September: Miss Marlow is facing the shareholders.",
    "October: Dev is shipping for the autumn rains.",
    "November: Stan is watching the roof for fireworks.",
  ]
}
