import test_tabs { css, open_tab }
import ./rules/playing { off, weeks }
import ./steps {
  at_the_card, clock_in, look_up, note_on, open_app, pass_weeks, resume, switch_off, use_screen,
  wait_for_card,
}

with test_tabs

test "Len's note opens for a new game, and afterward only from the menu" {
  tab = open_tab("/")
  expect tab.is_visible("Clock in")
  expect tab.has_text(css(".read-me"), "People will forgive a thing breaking once, but not twice.")
  tab.press("escape")
  pass_weeks(tab, 1)
  tab.reload()
  expect not tab.is_visible("Clock in")
  tab.click("Menu")
  tab.click("How to play")
  expect tab.is_visible("Clock in")
}

test "starting again asks first, and the second year gets a card of its own" {
  tab = at_the_card([off(:dot)])
  tab.click("See what you missed")
  tab.click("Play again")
  tab.click("Cancel")
  expect tab.is_visible("Fri 31 Dec")

  tab.click("Play again")
  tab.click("Back to January")
  expect tab.is_visible("52 weeks left") and tab.is_visible("0 of 8 retired")
  expect tab.count(css(".owner, .lead")) == 0
  wait_for_card(tab)
  expect tab.is_visible("0 complaints")
}

test "two tabs play the same year" {
  (first, second) = (clock_in(), clock_in())
  switch_off(first, "TELEX")
  switch_off(second, "QUILL")
  pass_weeks(first, 1)
  expect first.texts(css(".unit.off")) == ["TELEX", "QUILL"]
  expect second.is_visible("2 of 8 retired") and second.is_visible("51 weeks left")
}

test "a trouble that's on the screen goes away when another tab starts the year again" {
  first = resume([off(:dot)] + weeks(3))
  if each(false, true) { look_up(first, "Dev") }

  expect first.has_text(css(".outcome"), "Dev gave up on you")
  second = open_tab("/")
  second.click("Menu")
  second.click("Start the year again")
  second.click("Back to January")
  for tab in [first, second] {
    expect tab.is_visible("52 weeks left") and tab.count(css(".outcome")) == 0
  }
}

test "a move that two tabs saved at the same moment is made once" {
  tab = resume([:trace(:tax), :trace(:tax), :reroute(:menu, :bertha), :reroute(:labels, :bertha)])
  expect tab.is_visible("48 weeks left")
}

test "an old save opens with its troubles and workarounds, and is judged by today's rules" {
  // When this was saved, the one tea was enough for Dev to sign.
  moves = `{"disconnect":{"machine":"dot"}},{"disconnect":{"machine":"bertha"}},{"disconnect":{"machine":"caxton"}},"wait",{"visit":"dev"},{"reconnect":{"machine":"caxton"}}`
  waits = `,"wait"`.repeat(50)
  tab = clock_in()
  tab.store(:local, "year", `{"moves":[` + moves + waits + `],"opened":["memo-0","ticket-0"]}`)
  tab.reload()
  expect note_on(tab, :dev) == "Let down over the parcel labels"

  tab.click("See what you missed")
  look_up(tab, "Dev")
  expect tab.texts(css(".outcome")) == [
    "Dev gave up on you, and found another way on Mon 18 Jan. Dev has run a lead down the stairs to CAXTON.",
  ]
}

test "a save that can't be read gives a new year" {
  tab = clock_in()
  tab.store(:local, "year", "coffee")
  tab.reload()
  tab.click("Clock in")
  expect tab.is_visible("52 weeks left")
}

test "on a phone, the basement is one more program, and every window fits" {
  tab = clock_in()
  use_screen(tab, :phone)
  for title in ["Help desk", "Noticeboard", "Staff", "Your log", "Basement"] {
    open_app(tab, title)
    expect tab.texts(css(".frame h2")) == [title]
    expect not tab.overflows_horizontally(css("html"))
    expect not tab.overflows_horizontally(css(".contents"))
  }

  switch_off(tab, "DOT")
  tab.click("Wait for mail")
  tab.click("Trace it to your log")
  tab.click("Look at DOT, disconnected")
  expect tab.is_visible("Switched off since Mon 4 Jan.")
}

test "clicking about at random breaks nothing" {
  set_time_limit(120s)
  tab = resume([off(:big_ben), off(:dot)] + weeks(5))
  tab.run_random_steps(60)
}
