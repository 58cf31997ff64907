import test_tabs { css, open_tab }
import ./rules/playing { off, weeks }
import ./steps {
  at_the_card, clock_in, open_app, pass_weeks, resume, switch_off, use_screen, wait_for_card,
}

with test_tabs

test "Len's note opens for a new game, and afterward only from the menu" {
  tab = open_tab("/")
  expect tab.is_visible("Clock in")
  expect tab.has_text(css(".read-me"), "People will forgive a thing breaking once, but not twice.")
  tab.press("escape")
  pass_weeks(tab, 1)
  tab.reload()
  expect not tab.is_visible("Clock in")
  tab.click("Menu")
  tab.click("How to play")
  expect tab.is_visible("Clock in")
}

test "the example in README.md runs as shown" {
  tab = clock_in()
  tab.click("DOT")
  expect tab.is_visible("Might stop: whatever is on untraced cables 3 and 6.")
  tab.click("Switch off")
  expect tab.is_visible("1 of 8 retired")
  tab.click("Wait for mail")
  expect tab.texts(css(".today b")) == ["Mon 11 Jan"]
  expect tab.texts(css(".letter h3")) == ["Gerald is sulking"]
  expect tab.is_visible("Dev, Dispatch · Mon 4 Jan")
  tab.click("Trace it to your log")
  expect tab.is_visible("On Mon 4 Jan, Dev needed the parcel labels, which took:")
  expect tab.texts(css(".causes .part")) == ["Cable 3", "DOT"]
  expect tab.texts(css(".entry")) == ["No. 1, Mon 4 Jan, that morning: Switched off DOT"]

  open_app(tab, "Noticeboard")
  expect tab.texts(css(".stale h3")) == ["This week's dinners"]
}

test "starting again asks first, and the second year gets a card of its own" {
  tab = at_the_card([off(:dot)])
  tab.click("See what you missed")
  tab.click("Play again")
  tab.click("Cancel")
  expect tab.is_visible("Fri 31 Dec")

  tab.click("Play again")
  tab.click("Back to January")
  expect tab.is_visible("52 weeks left") and tab.is_visible("0 of 8 retired")
  expect tab.count(css(".owner, .lead")) == 0
  wait_for_card(tab)
  expect tab.is_visible("0 complaints")
}

test "on a phone, the basement is one more program, and every window fits" {
  tab = clock_in()
  use_screen(tab, :phone)
  for title in ["Help desk", "Noticeboard", "Staff", "Your log", "Basement"] {
    open_app(tab, title)
    expect tab.texts(css(".frame h2")) == [title]
    expect not tab.overflows_horizontally(css("html"))
    expect not tab.overflows_horizontally(css(".contents"))
  }

  switch_off(tab, "DOT")
  tab.click("Wait for mail")
  tab.click("Trace it to your log")
  tab.click("Look at DOT, disconnected")
  expect tab.is_visible("Switched off since Mon 4 Jan.")
}

test "clicking about at random breaks nothing" {
  set_time_limit(120s)
  tab = resume([off(:big_ben), off(:dot)] + weeks(5))
  tab.run_random_steps(60)
}
