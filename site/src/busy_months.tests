// Whole years in which Stan's help meets his busy month, as the player sees them.
import test_tabs { css }
import ./rules/logbook { Move }
import ./rules/playing { plug_in, stan_helps_bea, unplug, until }
import ./steps {
  at_the_card, have_tea, note_on, open_app, resume, troubles_of, wait_for_card, written_by,
}

with test_tabs

const postscript = "P.S. I'm still seeing to the oven timer for Bea."

fn heater_cut_too() -> List<Move> {
  stan_helps_bea() + [:trace(:lemon_tree), unplug(:lemon_tree)]
}

test "Stan can't help two people, or even one in November" {
  set_time_limit(120s)
  tab = resume(heater_cut_too())
  expect have_tea(tab, "Miss Marlow")[0]
    == "Miss Marlow knows no other way to manage the lemon tree's heater. Stan is already helping Bea. You promise to mend it."
  wait_for_card(tab)
  expect note_on(tab, :bea) == "Noticed late"
  expect written_by(tab, :stan)[2..] == [postscript, "You never met"]
  expect tab.is_visible("Miss Marlow passed it on without signing.")
  expect troubles_of(tab, "Bea")[2..]
    == ["Complained on Mon 1 Nov", "Stan was busy in November. Stan had time again on Wed 1 Dec."]
  expect troubles_of(tab, "Miss Marlow") == ["Went quiet on Wed 3 Nov", "It was never put right."]
}

test "Bea hands Stan back for Miss Marlow, and lends her a timer in November" {
  set_time_limit(120s)
  tab = resume(heater_cut_too() + [:visit(:edith), plug_in(:ovens)])
  expect have_tea(tab, "Miss Marlow")[0].contains("Stan is already helping Bea.")
  expect have_tea(tab, "Bea")[0].ends_with("hands the favour back to Stan.")
  expect tab.attribute(css(".circle .friendship"), "data-between") == "stan bea"
  expect have_tea(tab, "Miss Marlow")[0].contains("Stan sees to it for Miss Marlow")

  teas: List<Move> = [:visit(:edith), plug_in(:ovens), :visit(:edith), :visit(:bea), :visit(:edith)]
  later = resume(until(heater_cut_too() + teas, "1 Nov"))
  expect have_tea(later, "Miss Marlow")[0].ends_with("Miss Marlow shares Bea's timer.")
  wait_for_card(later)
  expect note_on(later, :bea) == "Noticed in time" and note_on(later, :edith) == "Noticed in time"
  expect later.is_visible("0 silences") and later.count(css(".postscript")) == 0
}

test "Stan gives warning, and Bea's complaint traces to her own cable" {
  set_time_limit(120s)
  tab = resume(until(stan_helps_bea(), "4 Oct"))
  tab.click("Wait for mail")
  expect tab.texts(css(".today b")) == ["Mon 11 Oct"]
  expect tab.is_visible("Stan, Night watchman · Fri 8 Oct")
  expect tab.has_text(css(".letter .body"), "the oven timer for Bea, but I can't in November.")

  tab.click("Wait for mail")
  expect tab.is_visible("Bea, Canteen · Mon 1 Nov")
  expect tab.has_text(css(".outcome"), "Stan was busy in November.")
  tab.click("Trace it to your log")
  expect tab.texts(css(".entry")) == ["No. 1, Mon 4 Jan, 301 days before: Unplugged Cable 2"]

  has_tea = each(false, true)
  if has_tea { _ = have_tea(tab, "Bea") }
  wait_for_card(tab)
  expect tab.texts(css(".subject")).filter(subject => subject.starts_with("Busy"))
    == ["Busy in November"]
  expect tab.is_visible("2 complaints")
  (note, ending) = if has_tea {
    ("Cut off 2 times", "You found another way together, on Mon 8 Nov.")
  } else {
    ("Let down over the oven timer", "Bea gave up on you, and found another way on Mon 15 Nov.")
  }

  expect note_on(tab, :bea) == note
  expect troubles_of(tab, "Bea")[3]
    == "Stan was busy in November. {ending} Bea shares Miss Marlow's timer."
}

test "Bea's own cable can cover Stan's month" {
  mended = until(stan_helps_bea(), "25 Oct") + [plug_in(:ovens)]
  tab = at_the_card(until(mended, "6 Dec") + [unplug(:ovens)])
  expect tab.is_visible("1 complaint") and note_on(tab, :bea) == "Noticed in time"
  expect written_by(tab, :stan)[2..] == [postscript, "You never met"]
}

test "a short wait for Stan is in time, but isn't thanked" {
  mended = until([:trace(:ovens), unplug(:ovens), :visit(:bea)], "25 Oct") + [plug_in(:ovens)]
  tab = at_the_card(until(mended, "29 Nov") + [unplug(:ovens)])
  expect note_on(tab, :bea) == "Noticed in time"
  tab.click("See what you missed")
  open_app(tab, "Help desk")
  tab.click(css(".subject", text: "No buns"))
  expect tab.is_visible("Bea, Canteen · Mon 29 Nov") and tab.count(css(".reply")) == 0
  expect tab.texts(css(".outcome"))
    == ["Stan was busy in November. Stan had time again on Wed 1 Dec."]
}

test "nobody chooses Stan in November, and Miss Marlow asks him herself in December" {
  set_time_limit(120s)
  cut = until([Move.trace(:lemon_tree)], "1 Nov") + [unplug(:lemon_tree)]
  expect have_tea(resume(cut), "Miss Marlow")[0]
    == "Miss Marlow knows no other way to manage the lemon tree's heater. Stan is busy all November. You promise to mend it."

  december = until(cut + [Move.visit(:edith)], "6 Dec")
  alone = at_the_card(december)
  expect alone.is_visible("Miss Marlow passed it on without signing.")
  expect troubles_of(alone, "Miss Marlow") == [
    "Went quiet on Wed 3 Nov",
    "Miss Marlow gave up on you, and found another way on Wed 1 Dec. Stan sees to it for Miss Marlow, by a pocket watch. Stan's busy month is November.",
  ]
  expect note_on(at_the_card(december + [Move.visit(:edith)]), :edith)
    == "Finds out on Wed 1 Nov 2000"
}
