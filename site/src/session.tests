// Saving the year, opening an old save, and sharing a year between tabs.
import test_tabs { css, open_tab }
import ./rules/playing { off, weeks }
import ./steps {
  clock_in, deeds, have_tea, look_up, note_on, pass_weeks, resume, switch_off, troubles_of,
}

with test_tabs

test "two tabs play the same year" {
  (first, second) = (clock_in(), clock_in())
  switch_off(first, "TELEX")
  switch_off(second, "QUILL")
  pass_weeks(first, 1)
  expect first.texts(css(".unit.off")) == ["TELEX", "QUILL"]
  expect second.is_visible("2 of 8 retired") and second.is_visible("51 weeks left")
}

test "a trouble that's on the screen goes away when another tab starts the year again" {
  first = resume([off(:dot)] + weeks(3))
  if each(false, true) { look_up(first, "Dev") }

  expect first.has_text(css(".outcome"), "Dev gave up on you")
  second = open_tab("/")
  second.click("Menu")
  second.click("Start the year again")
  second.click("Back to January")
  for tab in [first, second] {
    expect tab.is_visible("52 weeks left") and tab.count(css(".outcome")) == 0
  }
}

test "a move that two tabs saved at the same moment is made once" {
  tab = resume([:trace(:tax), :trace(:tax), :reroute(:menu, :bertha), :reroute(:labels, :bertha)])
  expect tab.is_visible("48 weeks left")
}

test "an old save opens with its troubles and workarounds, and is judged by today's rules" {
  // When this was saved, the one tea was enough for Dev to sign.
  earlier = `{"disconnect":{"machine":"dot"}},{"disconnect":{"machine":"bertha"}},{"disconnect":{"machine":"caxton"}},"wait",{"visit":"dev"},{"reconnect":{"machine":"caxton"}}`
  waits = `,"wait"`.repeat(50)
  tab = clock_in()
  tab.store(:local, "year", `{"moves":[` + earlier + waits + `],"opened":["memo-0","ticket-0"]}`)
  tab.reload()
  expect note_on(tab, :dev) == "Let down over the parcel labels"

  tab.click("See what you missed")
  look_up(tab, "Dev")
  expect tab.texts(css(".outcome")) == [
    "Dev gave up on you, and found another way on Mon 18 Jan. Dev has run a lead down the stairs to CAXTON.",
  ]
}

test "Bea's printer is only lent once, even in a year that was saved when it was lent twice" {
  set_time_limit(120s)
  earlier = `{"trace":"payslips"},{"trace":"patterns"},{"disconnect":{"cable":"payslips"}},{"visit":"maureen"},{"disconnect":{"cable":"patterns"}},{"disconnect":{"machine":"quill"}}`
  is_saved = each(false, true)
  tab = clock_in()
  tab.store(
    :local,
    "year",
    `{"moves":[` + earlier + if is_saved { `,{"visit":"noor"}]}` } else { `]}` },
  )
  tab.reload()
  if not is_saved {
    expect have_tea(tab, "Noor")[0].contains("Bea's printer is already lent to Maureen.")
  }

  expect deeds(tab) == [
    "Traced Cable 4", "Traced Cable 10", "Unplugged Cable 4", "Had tea with Maureen",
    "Unplugged Cable 10", "Switched off QUILL", "Had tea with Noor",
  ]
  expect troubles_of(tab, "Noor")[0] == "Complained on Tue 9 Feb"
  expect tab.count(css(".way")) == 0
}

test "a save that can't be read gives a new year" {
  tab = clock_in()
  tab.store(:local, "year", "coffee")
  tab.reload()
  tab.click("Clock in")
  expect tab.is_visible("52 weeks left")
}
