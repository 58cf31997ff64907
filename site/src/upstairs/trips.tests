import test_tabs { css, open_tab }
import ../rules/playing { off, unplug }
import ../steps { clock_in, have_tea, look_up, pass_weeks, resume, switch_off }

with test_tabs

test "tracing a cable takes two weeks, and puts a face on it" {
  tab = clock_in()
  tab.press_in("Cable 18", "enter")
  expect tab.is_visible("You don't know who's on the other end.")
  tab.click("Trace upstairs (2 weeks)")
  expect tab.texts(css(".finding"))
    == ["Miss Marlow needs it for the lemon tree's heater, once a year, in November."]
  tab.click("Back downstairs")
  expect tab.attribute(css(`[aria-label="Cable 18"] .owner`), "data-person") == "edith"
  expect tab.is_visible("50 weeks left") and not tab.is_visible("Trace upstairs (2 weeks)")
}

test "a dead end is crossed out, even if the page is reloaded in the middle of the report" {
  tab = clock_in()
  tab.press_in("Cable 11", "enter")
  tab.click("Trace upstairs (2 weeks)")
  expect tab.texts(css(".finding")) == ["It goes to nobody."]
  tab.reload()
  expect tab.texts(css(".dead-end")) == ["11"] and tab.count(css(".owner")) == 0
}

test "a tea is told even though the help desk is open in another tab" {
  tab = resume([off(:dot), :wait])
  _ = open_tab("/")
  expect have_tea(tab, "Dev")
    == ["You find another way for the parcel labels. Dev has run a lead down the stairs to BERTHA."]
}

test "a trip's report stays as it was until it's closed, whatever another tab saves" {
  tab = resume([off(:dot), off(:hermes), :wait])
  if each(true, false) {
    look_up(tab, "Bea")
    tab.click("Go up for tea (1 week)")
  } else {
    tab.press_in("Cable 4", "enter")
    tab.click("Trace upstairs (2 weeks)")
  }

  report = tab.texts(css(".trip p"))
  expect not report.is_empty()

  other = open_tab("/")
  other.click(css(".subject", text: "Gerald is sulking"))
  expect tab.texts(css(".trip p")) == report
  switch_off(other, "BERTHA")
  pass_weeks(other, 3)
  expect tab.texts(css(".trip p")) == report
  _ = have_tea(other, "Bea")
  expect tab.texts(css(".trip p")) == report
  other.click("Menu")
  other.click("Start the year again")
  other.click("Back to January")
  expect tab.texts(css(".trip p")) == report

  tab.click("Back downstairs")
  expect tab.count(css(".trip")) == 0 and tab.is_visible("52 weeks left")
}

test "a hooter that's cut off doesn't sound when you trace it" {
  tab = resume([off(:big_ben)])
  tab.press_in("Cable 15", "enter")
  tab.click("Trace upstairs (2 weeks)")
  expect tab.texts(css(".tale")) == [
    "It ends at the factory hooter. Colin is looking from it to his watch, and back. Nothing is getting through.",
  ]
}

test "a far end is told as dead exactly when its chain is cut, on the trip and afterward" {
  set_time_limit(120s)
  tab = resume([off(:gossip), unplug(:bertha_link), unplug(:forecast)])
  for number in 1..=24 {
    tab.press_in("Cable {number}", "enter")
    var tales = List<Text>()
    if tab.is_visible("Trace upstairs (2 weeks)") {
      tab.click("Trace upstairs (2 weeks)")
      tales = tab.texts(css(".tale"))
      tab.click("Back downstairs")
    }

    // Maureen complains before her turn, so there's no trip for cable 4.
    tales.append(tab.texts(css(".inspector p.muted")))
    expect tales.size == if number == 4 { 1 } else { 2 }
    is_cut = number is 4 | 11 | 14 | 19 | 20
    expect tales.all(tale => tale.ends_with("Nothing is getting through.") == is_cut)
  }
}
