import test_tabs { css, open_tab }
import ../rules/playing { off }
import ../steps { clock_in, have_tea, resume }

with test_tabs

test "tracing a cable takes two weeks, and puts a face on it" {
  tab = clock_in()
  tab.press_in("Cable 18", "enter")
  expect tab.is_visible("You don't know who's on the other end.")
  tab.click("Trace upstairs (2 weeks)")
  expect tab.texts(css(".finding"))
    == ["Miss Marlow needs it for the lemon tree's heater, once a year, in November."]
  tab.click("Back downstairs")
  expect tab.attribute(css(`[aria-label="Cable 18"] .owner`), "data-person") == "edith"
  expect tab.is_visible("50 weeks left") and not tab.is_visible("Trace upstairs (2 weeks)")
}

test "a dead end is crossed out, even if the page is reloaded in the middle of the report" {
  tab = clock_in()
  tab.press_in("Cable 11", "enter")
  tab.click("Trace upstairs (2 weeks)")
  expect tab.texts(css(".finding")) == ["It goes to nobody."]
  tab.reload()
  expect tab.texts(css(".dead-end")) == ["11"] and tab.count(css(".owner")) == 0
}

test "a tea is told even though the help desk is open in another tab" {
  tab = resume([off(:dot), :wait])
  _ = open_tab("/")
  expect have_tea(tab, "Dev")
    == ["You find another way for the parcel labels. Dev has run a lead down the stairs to BERTHA."]
}
