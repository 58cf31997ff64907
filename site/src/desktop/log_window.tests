import test_tabs { becomes_true, css }
import ../steps { clock_in, have_tea, open_app, pass_weeks, switch_off }

with test_tabs

test "the log dates each entry, and keeps a silence to itself until it's heard" {
  tab = clock_in()
  open_app(tab, "Your log")
  expect tab.is_visible("You haven't touched anything yet.")
  switch_off(tab, "PIGEON")
  pass_weeks(tab, 1)
  switch_off(tab, "CAXTON")
  pass_weeks(tab, 1)
  expect tab.texts(css(".log-cell"))
    == ["2", "Mon 11 Jan", "Switched off CAXTON", "1", "Mon 4 Jan", "Switched off PIGEON"]
  expect tab.texts(css(".symptoms")) == ["Tue 12 Jan: Noor complained about the cutting patterns."]

  _ = have_tea(tab, "Stan")
  open_app(tab, "Your log")
  tab.type("Search the log", "forecast")
  expect becomes_true(2s, () => tab.texts(css(".deed")) == ["Switched off PIGEON"])
  expect tab.texts(css(".symptoms")) == ["Mon 4 Jan: Stan quietly lost the rain forecast."]
}
