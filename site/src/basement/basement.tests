import test_tabs { css }
import ../rules/playing { back_on, off, unplug }
import ../steps { Screen, clock_in, have_tea, pass_weeks, resume, show_basement_on, switch_off }

with test_tabs

test "the basement starts with everything running and plugged in" {
  tab = clock_in()
  expect tab.count(css(".unit")) == 16 and tab.count(css(".unit.off")) == 0
  expect tab.count(css(".wire")) == 32 and tab.count(css(".wire.loose")) == 0
}

test "switching a machine off counts toward the quota, and outlasts a reload" {
  tab = clock_in()
  tab.click("BIG BEN")
  tab.click("Switch off")
  tab.reload()
  expect tab.texts(css(".unit.off")) == ["BIG BEN"] and tab.is_visible("1 of 8 retired")
  tab.click("BERTHA")
  expect tab.is_visible("Running, but no use while BIG BEN is off.")
  tab.click("BIG BEN")
  tab.click("Switch on")
  expect tab.is_visible("0 of 8 retired") and tab.is_visible("52 weeks left")
}

test "choosing a machine lights what it needs and what needs it" {
  tab = clock_in()
  tab.press_in("CAXTON", "enter")
  expect tab.texts(css(".choosable:not(.dimmed) text")) == ["10", "CAXTON", "CUCKOO", "MAGPIE"]
  expect tab.texts(css(".sockets li"))
    == ["Cable 10 “top floor, north light” · Not used since you came.", "2 free sockets"]
}

test "after a week, lamps are lit for the daily and weekly jobs, and the first Tuesday's" {
  tab = clock_in()
  tab.click("Next week")
  expect tab.texts(css(".cable-badge:has(.seen)"))
    == ["1", "2", "3", "6", "13", "14", "15", "19", "24"]
  tab.press_in("Cable 14", "enter")
  expect tab.is_visible("Last used Thu 7 Jan.") and tab.is_visible("Mon 11 Jan")
}

test "rerouting takes two weeks, and the socket that it fills can't be had back" {
  tab = clock_in()
  tab.press_in("Cable 16", "enter")
  tab.click("Unplug")
  tab.press_in("Cable 3", "enter")
  tab.click("Reroute")
  tab.click("To QUILL")
  expect tab.texts(css(".chain li")) == ["Cable 3", "QUILL", "QUILL's link", "TEMP2"]
  expect tab.is_visible("Mon 18 Jan") and tab.count(css(".year .past")) == 2

  tab.press_in("Cable 16", "enter")
  expect tab.is_disabled("Plug back in")
  expect tab.attribute("Plug back in", "data-tip") == "Every socket is taken."
  expect tab.texts(css(".wire.loose")) == ["16"]
}

test "sparing a second machine moves the dust sheet" {
  tab = clock_in()
  for name in ["DOT", "TOCK"] {
    tab.click(name)
    tab.click("Quietly spare")
  }

  expect tab.texts(css(".unit:has(.dust-sheet)")) == ["TOCK"]
  expect tab.is_visible("1 of 8 retired") and tab.is_disabled("Switch off")
}

test "a spared machine is no use without its link, and the link says what depends on it" {
  tab = resume([unplug(:bertha_link), :spare(:bertha)])
  tab.press_in("BERTHA", "enter")
  expect tab.texts(css(".inspector .state")) == [
    "Counted as retired, and running under your one dust sheet, but no use while BERTHA's link is unplugged.",
  ]
  tab.press_in("BERTHA's link", "enter")
  expect tab.texts(css(".inspector .state b")) == ["Everything on BERTHA depends on it."]
}

test "workarounds show in the basement as new dependencies" {
  tab = clock_in()
  switch_off(tab, "DOT")
  pass_weeks(tab, 2)
  expect tab.count(css(".lead")) == 0
  tab.press_in("Cable 10", "enter")
  tab.click("Trace upstairs (2 weeks)")
  expect tab.has_text(css(".finding"), "Bea has come to rely on it too.")
  tab.click("Back downstairs")
  expect tab.attribute(css(".lead"), "aria-label") == "Dev's lead to BERTHA"
  tab.press_in("BERTHA", "enter")
  expect tab.is_visible("Dev's own lead is taped to the side.")
}

test "a machine lists who is known to be on it, and where its link goes now" {
  tab = resume([:trace(:payslips), :trace(:typing_pool), :reroute(:bertha_link, :magpie)])
  tab.press_in("BERTHA", "enter")
  expect tab.texts(css(".sockets li"))
    == ["Cable 4 Maureen, for the payslips.", "Cable 11 Nobody.", "1 free socket"]
  expect tab.is_visible("Running. It needs MAGPIE.")
}

test "a cable is chosen by its number, and its light stops at a loose plug" {
  tab = resume([unplug(:bertha_link)])
  tab.click(css(`[aria-label="Cable 4"] .cable-badge`))
  expect tab.texts(css(".inspector h3")) == ["Cable 4"]
  expect tab.texts(css(".choosable:not(.dimmed) text")) == ["4", "BERTHA"]
}

test "the quota's meter tells a spared machine from those that are off" {
  tab = resume([off(:telex), off(:dot), :spare(:tock)])
  expect (tab.count(css(".quota .filled")), tab.count(css(".quota .fudged"))) == (2, 1)
}

test "a lead leaves the drawing at tea, and not when its job's cable is mended" {
  tab = resume([off(:dot), :wait, :visit(:dev), back_on(:dot), :wait])
  expect tab.count(css(".lead")) == 1
  _ = have_tea(tab, "Dev")
  expect tab.count(css(".lead")) == 0 and tab.count(css(".way")) == 0
}

test "the zoom buttons are outside the drawing's frame, and still zoom it" {
  set_time_limit(120s)
  tab = clock_in()
  show_basement_on(tab, each(Screen.laptop, Screen.tablet, Screen.short_phone))
  (frame, buttons) =
    (tab.bounding_box(css(".zoomable-frame")), tab.bounding_box(css(".zoomable-buttons")))
  expect buttons.x >= frame.x + frame.width or buttons.y >= frame.y + frame.height

  expect tab.is_disabled("Show all")
  tab.click("Zoom in")
  expect not tab.is_disabled("Show all")
}
