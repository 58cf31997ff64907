import test_tabs { css }
import ../rules/logbook { Move }
import ../rules/playing {
  back_on, careful_plan, lapse, off, outright_win, plug_in, stan_helps_bea, unplug, until, weeks,
}
import ../steps {
  at_the_card, clock_in, have_tea, note_on, resume, troubles_of, wait_for_card, written_by,
}
import ../world/jobs { Job }

with test_tabs

test "a year of waiting ends in a polite card" {
  tab = clock_in()
  wait_for_card(tab)
  expect tab.is_visible("You noticed 0 of 12 people in time.") and tab.count(css(".wet")) == 12
  expect tab.has_text(css(".signatures .director"), "with a skip")
}

test "the card tells apart who was noticed, who was let down and who has yet to find out" {
  tab = at_the_card(
    [off(:pigeon), off(:gossip), off(:caxton), Move.visit(:colin)] + weeks(20) + [off(:domesday)]
  )
  expect tab.texts(css(".totals li"))
    == ["4 machines off", "1 complaint", "5 silences", "4 new friendships"]
  expect tab.attribute(css(".dry"), "data-person") == "colin"
  expect written_by(tab, :colin)[1..] == ["Colin", "Noticed in time"]
  expect written_by(tab, :stan)
    == ["Stan passed it on without signing.", "Let down over the rain forecast"]
  expect written_by(tab, :maureen) == [
    "All the best! I'll think of you in April, when it's time for the tax forms.",
    "Maureen",
    "Finds out on Tue 11 Apr 2000",
  ]

  tab.click("See what you missed")
  expect tab.is_visible("Mon 4 Jan: Stan quietly lost the rain forecast.")
  expect tab.count(css(".owner")) == 18 and tab.count(css(".dead-end")) == 6
  tab.press_in("PIGEON", "enter")
  expect tab.is_disabled("Switch on")
  tab.click("Your card")
  expect tab.is_visible("You noticed 1 of 12 people in time.")
}

test "tea in the last week is told before the card opens, and counts" {
  tab = resume(until(careful_plan(), "27 Dec"))
  expect have_tea(tab, "Stan").size == 1
  expect tab.is_visible("You noticed 1 of 12 people in time.")
  expect tab.has_text(css(".signatures .director"), "Eight, on paper.")
  expect tab.is_visible("7 machines off")
}

test "the card tells a stranger's thanks from a late pardon, and from never having met" {
  tab = at_the_card(
    [off(:pigeon), off(:temp2), :wait, back_on(:temp2)] + weeks(8) + [back_on(:pigeon)]
  )
  expect written_by(tab, :joyce) == [
    "We never did meet, but I'm told it was you who rescued the birthday list. Thank you.",
    "Joyce",
    "Noticed in time",
  ]
  expect written_by(tab, :stan) == [
    "I'd given up hope, and then it all came right. We'll say no more about the rain forecast.",
    "Stan",
    "Noticed late",
  ]
  expect written_by(tab, :finch) == ["Regards.", "Mr Finch", "You never met"]
  expect tab.is_visible("You noticed 1 of 12 people in time.")
}

test "the director is only pleased when eight are really off" {
  tab = at_the_card(careful_plan() + [:uncover, off(:tock)])
  expect tab.has_text(css(".signatures .director"), "Half the basement, as asked.")
  expect tab.is_visible("8 machines off")
}

test "Maureen remembers a promise, and only finds out about a cut that wasn't owned up to" {
  // The tea finds no way.
  cut_and_tea = [
    unplug(:tax), unplug(:ledger), unplug(:birthdays), :visit(:maureen), plug_in(:ledger),
    plug_in(:birthdays),
  ]
  told = at_the_card(until([Move.trace(:tax)], "19 Apr") + cut_and_tea)
  expect written_by(told, :maureen) == [
    "You did say you'd see to the tax forms. I'll ask the next one.",
    "Maureen",
    "Promised, never mended",
  ]
  expect told.attribute(css(".dry"), "data-person") == "finch"

  untold = at_the_card(until([], "19 Apr") + cut_and_tea)
  expect note_on(untold, :maureen) == "Finds out on Tue 11 Apr 2000"
}

test "the card counts how often someone was cut off" {
  tab = at_the_card(lapse(:labels) + lapse(:labels))
  expect written_by(tab, :dev) == [
    "I had to do without the parcel labels more than once. It does wear you down.",
    "Dev",
    "Cut off 2 times",
  ]
  expect tab.is_visible("You noticed 0 of 12 people in time.")
}

test "Bea doesn't blame a second cut for a timer that failed again in Stan's month" {
  mended = until(stan_helps_bea(), "8 Nov") + [plug_in(:ovens)]
  written = written_by(at_the_card(mended), :bea)
  expect written[1..] == ["Bea", "Cut off 2 times"]
  expect written[0].contains("the oven timer") and not written[0].contains("plug")
}

test "Colin doesn't thank you for keeping BIG BEN off two weeks in every three" {
  round = [off(:big_ben), :wait, :wait, back_on(:big_ben), :wait]
  tab = at_the_card(List.filled(17, round).flat_map(moves => moves))
  expect written_by(tab, :colin)[1..] == ["Colin", "Cut off 17 times"]

  // Kit only needs the exam entry once, so it only fails once.
  expect tab.attribute(css(".dry"), "data-person") == "kit"
  expect tab.is_visible("You noticed 1 of 12 people in time.")
}

test "a helper who holds a job adds a P.S., but only if they sign" {
  signs = at_the_card(stan_helps_bea() + [plug_in(:ovens)])
  expect written_by(signs, :stan) == [
    "Saw your light on, some nights.",
    "Stan",
    "P.S. I'm still seeing to the oven timer for Bea.",
    "You never met",
  ]
  expect signs.texts(css(".postscript")) == [written_by(signs, :stan)[2]]

  refuses = at_the_card(until(stan_helps_bea() + [plug_in(:ovens)], "27 Dec") + [off(:pigeon)])
  expect written_by(refuses, :stan)
    == ["Stan passed it on without signing.", "Let down over the rain forecast"]
}

test "tea on the day of a cut comes before Dev's complaint, and a week later it's in time" {
  set_time_limit(120s)
  tab = resume([off(:dot)])
  expect have_tea(tab, "Dev") == ["Dev counts on the parcel labels, every working day."]
  wait_for_card(tab)
  expect written_by(tab, :dev)[0] == "Dev passed it on without signing."
  expect troubles_of(tab, "Dev") == [
    "Complained on Mon 4 Jan",
    "Dev gave up on you, and found another way on Mon 18 Jan. Dev has run a lead down the stairs to BERTHA.",
  ]

  later = at_the_card(until([off(:dot)], "11 Jan") + [Move.visit(:dev)])
  expect note_on(later, :dev) == "Noticed in time"
}

test "no amends can be made for coping in the last week, though tea that morning is in time" {
  cut = until([], "13 Dec") + [unplug(:labels)]
  tab = at_the_card(cut)
  expect note_on(tab, :dev) == "Let down over the parcel labels"
  expect troubles_of(tab, "Dev") == [
    "Complained on Mon 13 Dec",
    "Dev gave up on you, and found another way on Mon 27 Dec. Dev has run a lead down the stairs to BERTHA.",
  ]
  expect note_on(at_the_card(until(cut, "27 Dec") + [Move.visit(:dev)]), :dev) == "Noticed in time"
}

test "Stan writes that you came if you traced his cable after it failed, and not before" {
  (cut, mend, trip) = (unplug(:forecast), plug_in(:forecast), Move.trace(:forecast))
  (moves, words) = each(
    (until([cut], "25 Jan") + [mend, trip], "I thought nobody was coming, and then you did."),
    (until([trip, cut], "8 Feb") + [mend], "I'd given up hope, and then it all came right."),
  )
  expect written_by(at_the_card(moves), :stan)
    == ["{words} We'll say no more about the rain forecast.", "Stan", "Noticed late"]
}

// The job's cable is traced, and then unplugged on 6 December, just before tea with its person.
fn cut_in_december(job: Job) -> List<Move> {
  until([Move.trace(job.cable)], "6 Dec") + [unplug(job.cable), :visit(job.person)]
}

test "Miss Marlow finds out next year that Stan is busy when the heater is needed" {
  tab = at_the_card(cut_in_december(:lemon_tree))
  expect note_on(tab, :edith) == "Finds out on Wed 1 Nov 2000"
  expect written_by(tab, :edith)[0].contains("I'll think of you in November")
  expect written_by(tab, :stan)[2..]
    == ["P.S. I'm still seeing to the lemon tree's heater for Miss Marlow.", "You never met"]
  expect tab.is_visible("You noticed 0 of 12 people in time.")
}

test "Stan's help is enough if the job's own cable is back, or it's next due in January" {
  mended = at_the_card(cut_in_december(:lemon_tree) + [plug_in(:lemon_tree)])
  expect note_on(mended, :edith) == "Noticed in time"

  ovens = at_the_card(cut_in_december(:ovens))
  expect note_on(ovens, :bea) == "Noticed in time"
  expect written_by(ovens, :stan)[2..]
    == ["P.S. I'm still seeing to the oven timer for Bea.", "You never met"]
}

test "the year can be won outright" {
  tab = at_the_card(outright_win())
  expect tab.texts(css(".totals li"))[..3] == ["8 machines off", "0 complaints", "0 silences"]
  expect tab.is_visible("You noticed 12 of 12 people in time.")
}
