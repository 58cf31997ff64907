// Putting the chosen part down with Escape.
import test_tabs { BrowserTab, css }
import ../steps { clock_in }

with test_tabs

const nothing_chosen = "Choose a machine or a cable"

fn heading(tab: BrowserTab) -> Text { tab.texts(css(".inspector h3")).join("") }

test "Escape puts the part down after a move, and after choosing it by its button" {
  set_time_limit(120s)
  tab = clock_in()
  tab.resize(1280, 720)
  for (button, chosen) in [
    ("Switch off", "DOT"), ("Next week", "DOT"), ("Look at Cable 3", "Cable 3"),
  ] {
    tab.click("DOT")
    tab.click(button)
    expect heading(tab) == chosen
    tab.press("escape")
    expect heading(tab) == nothing_chosen and tab.texts(css(".unit.off")) == ["DOT"]
  }
}

test "Escape closes Reroute's menu, and a second Escape puts the cable down" {
  tab = clock_in()
  tab.resize(1280, 720)
  tab.press_in("Cable 3", "enter")
  tab.click("Reroute")
  expect tab.is_visible("To CAXTON")
  tab.press("escape")
  expect not tab.is_visible("To CAXTON") and heading(tab) == "Cable 3"
  tab.press("escape")
  expect heading(tab) == nothing_chosen
}
