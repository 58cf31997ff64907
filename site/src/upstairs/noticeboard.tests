import test_tabs { BrowserTab, css }
import ../rules/playing { plug_in, unplug, until }
import ../steps { clock_in, note_on, open_app, pass_weeks, resume, switch_off, wait_for_card }

with test_tabs

test "a silence is a notice that stops changing, with no ticket" {
  tab = clock_in()
  open_app(tab, "Noticeboard")
  expect tab.count(css(".note")) == 6 and tab.count(css(".stale")) == 0
  pass_weeks(tab, 1)
  switch_off(tab, "PIGEON")
  pass_weeks(tab, 1)
  expect tab.texts(css(".stale small")) == ["Stan, Fri 8 Jan", "Nobody has changed this one."]
  expect tab.texts(css(".note-chess small")) == ["Wilf, Thu 14 Jan"]
  expect tab.count(css(".dock .count")) == 0

  tab.click("Switch on")
  pass_weeks(tab, 1)
  expect tab.count(css(".stale")) == 0 and tab.is_visible("Stan, Fri 22 Jan")
}

test "the rota gives the six busy months from the start" {
  tab = clock_in()
  open_app(tab, "Noticeboard")
  expect tab.texts(css(".rota li")) == [
    "May: Noor is drawing the autumn range.",
    "June: Kit is revising, for no reason.",
    "August: Joyce is covering everyone's holidays.",
    "September: Miss Marlow is facing the shareholders.",
    "October: Dev is shipping for the autumn rains.",
    "November: Stan is watching the roof for fireworks.",
  ]
}

fn notice_for(tab: BrowserTab, job: Str) -> List<Text> {
  open_app(tab, "Noticeboard")
  tab.texts(css(".note-{job} p, .note-{job} small"))
}

test "the yearly notices tell of good news when they go up on their day" {
  tab = resume(until([], "22 Nov"))
  expect notice_for(tab, "night_school")
    == ["loan of a soldering iron. its for an exam. level 2!!", "Kit, Mon 21 Jun"]
  expect notice_for(tab, "lemon_tree") == [
    "Safely through the first frost again. There are five this year. Do come and look.",
    "Miss Marlow, Wed 3 Nov",
  ]
}

test "late yearly notices tell of a late entry and of lost lemons, though both were in time" {
  june = until([unplug(:lemon_tree), unplug(:night_school)], "28 Jun") + [plug_in(:night_school)]
  tab = resume(until(until(june, "15 Nov") + [plug_in(:lemon_tree)], "22 Nov"))
  (exam, lemons) = (notice_for(tab, "night_school"), notice_for(tab, "lemon_tree"))
  expect exam[1..] == ["Kit, Mon 28 Jun"] and lemons[1..] == ["Miss Marlow, Mon 15 Nov"]
  expect exam[0].contains("late entry")
  expect lemons[0].contains("lost") and not lemons[0].contains("Safely")
  expect tab.count(css(".stale")) == 0

  wait_for_card(tab)
  expect note_on(tab, :edith) == "Noticed in time" and note_on(tab, :kit) == "Noticed in time"
}
