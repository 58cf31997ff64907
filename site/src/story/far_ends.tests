// What the panel says of the far end of a cable.
import test_tabs { BrowserTab, css }
import ../rules/logbook { Move }
import ../rules/playing { back_on, off, played, plug_in, unplug, until, whole_year }
import ../steps { at_the_card, resume, written_by }
import ../world/machines { Machine }

with test_tabs

fn scene_on(tab: BrowserTab, cable: Cable) -> Text {
  if tab.is_visible("See what you missed") { tab.click("See what you missed") }
  tab.press_in(cable.title(), "enter")
  tab.texts(css(".inspector p.muted")).join("")
}

test "a complaint tells you whose the hooter is, but Colin only helps you down if you traced it" {
  set_time_limit(120s)
  complaint = [unplug(:hooter), :wait, plug_in(:hooter), :wait]
  is_over = each(false, true)
  tab = if is_over { at_the_card(complaint) } else { resume(complaint) }
  if is_over {
    expect written_by(tab, :colin)[0].contains("We never did meet")
  }

  scene = scene_on(tab, :hooter)
  expect tab.is_visible("Colin needs it for the factory hooter, every working day.")
  expect scene.starts_with("It ends at the factory hooter.") and not scene.contains("you")

  trip: List<Move> = [:trace(:hooter)]
  traced = if is_over { at_the_card(trip) } else { resume(trip) }
  expect scene_on(traced, :hooter)
    == "It ends at the factory hooter. You establish this at one o'clock exactly, from a foot away. Colin helps you down."
}

test "after a year of waiting, you can read of Kit's textbooks, and he asks you nothing" {
  scene = scene_on(at_the_card([]), :night_school)
  expect scene.contains("electronics textbooks") and not scene.contains("asks you")
}

// These name the technician, or have somebody talking to them.
const signs_of_a_visit: List<Text> = ["you", "says that", "thought that"]

fn tells_of_a_visit(scene: Text) -> Bool {
  signs_of_a_visit.any(sign => scene.lower_ascii().contains(sign))
}

test "every untraced cable that you know of has a scene, and you're in none of them" {
  set_time_limit(120s)
  all_off = Machine.all.map(off)
  all_on = Machine.all.map(back_on)

  // By 13 December every job has been due, and so each has complained unless it's quiet.
  (moves, known) = each(
    (whole_year([]), 24),
    (whole_year(all_off), 24),
    (until(all_off, "13 Dec"), 12),
    (until(all_off, "13 Dec") + all_on, 12),
  )
  tab = resume(moves)
  var scenes = List<Text>()
  for cable in Cable.all.filter(it => it.goes_upstairs()) { scenes.push(scene_on(tab, cable)) }

  expect scenes.count(scene => not scene.is_empty()) == known
  expect scenes.filter(tells_of_a_visit) == []
}

test "a traced cable keeps the scene that has you in it" {
  upstairs = Cable.all.filter(cable => cable.goes_upstairs())
  visited = upstairs.filter(cable => tells_of_a_visit(far_end(played([:trace(cable)]), cable)))
  expect visited.map(cable => cable.number()) == [4, 9, 13, 15, 20, 21, 22]
}

test "Maureen only lifts her feet if you trace her cable, even when it's cut" {
  tab = resume([unplug(:payslips)])
  tab.press_in("Cable 4", "enter")
  tab.click("Trace upstairs (2 weeks)")
  expect tab.texts(css(".tale")) == [
    "It comes up under the desk of Maureen, who lifts her feet for you without losing her place in a column. Nothing is getting through.",
  ]
  expect scene_on(resume(until([unplug(:payslips)], "1 Feb")), :payslips)
    == "It comes up under the desk of Maureen, who has never once lost her place in a column. Nothing is getting through."
}

test "Inês reads an old order until her cable is back in" {
  tab = resume([unplug(:orders), :wait])
  expect scene_on(tab, :orders).contains("reading an old order aloud")
  tab.click("Plug back in")
  expect scene_on(tab, :orders).contains("reading an order aloud")
}
