import test_tabs { css }
import ../rules/playing { off, plug_in, stan_helps_bea, unplug }
import ../steps { clock_in, have_tea, look_up, open_app, pass_weeks, resume, switch_off }
import ../world/cables { Cable }

with test_tabs

test "tea tells what someone needs and whom they know, but not their cables" {
  tab = clock_in()
  expect have_tea(tab, "Colin") == [
    "Colin counts on the factory hooter, every working day.",
    "Colin counts on the stocktake, once a year, in September.",
  ]
  expect tab.texts(css(".contacts")) == ["Could turn to: Noor, Wilf, Dev, MAGPIE, TOCK"]
  expect tab.texts(css(".met")) == ["Colin"] and tab.count(css(".circle .acquaintance")) == 3
  expect tab.count(css(".needs .part")) == 0 and tab.is_visible("51 weeks left")
}

test "a silence comes out over tea, and ends in a friendship" {
  tab = clock_in()
  switch_off(tab, "GOSSIP")
  pass_weeks(tab, 1)
  look_up(tab, "Wilf")
  expect tab.is_visible("You have no idea what Wilf relies on.")

  expect have_tea(tab, "Wilf")[..2] == [
    "“Arthur missed his move. First time in six years. I didn't dare ring the house.”",
    "You find another way for the chess game. Kit fetches and carries for Wilf by bicycle. Kit's busy month is June.",
  ]
  expect tab.attribute(css(".circle .favour"), "data-between") == "wilf kit"
  expect tab.texts(css(".friendships li")) == ["Wilf is teaching Kit the Sicilian Defence."]
  expect tab.texts(css(".needs .part")) == ["Cable 14"]
  tab.click("Trace it to your log")
  expect tab.texts(css(".entry")) == ["No. 1, Mon 4 Jan, 3 days before: Switched off GOSSIP"]
}

test "someone with nobody to turn to stays cut off until it's mended" {
  tab = clock_in()
  switch_off(tab, "PIGEON")
  pass_weeks(tab, 1)
  expect have_tea(tab, "Stan")[1]
    == "Stan knows no other way to manage the rain forecast. You promise to mend it."
  expect tab.is_visible("Cut off")
  tab.click("Switch on")
  expect not tab.is_visible("Cut off")
}

test "the technician owns up to a cut only if the cable is known to be theirs" {
  expect have_tea(resume([off(:pigeon)]), "Stan")
    == ["Stan counts on the rain forecast, every working day."]
  expect have_tea(resume([:trace(:forecast), off(:pigeon)]), "Stan")[0]
    .ends_with("You promise to mend it.")
}

test "a workaround is in plain sight before its silence is heard" {
  tab = resume([unplug(:menu), :trace(:patterns), :wait])
  look_up(tab, "Bea")
  expect tab.is_visible("You have no idea what Bea relies on.")
  expect tab.texts(css(".friendships li")) == ["Bea gives Noor the corner piece of the crumble."]
  tab.press_in("Cable 10", "enter")
  expect tab.has_text(css(".inspector"), "Bea has come to rely on it too.")
}

test "a helper's page gives their month and their job, and so does the page of whoever they help" {
  tab = resume(stan_helps_bea())
  look_up(tab, "Stan")
  expect tab.texts(css(".helping p"))
    == ["Busy in November: watching the roof for fireworks.", "By hand: the oven timer, for Bea."]
  tab.press_in("Noor", "enter")
  expect tab.texts(css(".helping p"))
    == ["Busy in May: drawing the autumn range.", "By hand: nothing at present."]
  tab.press_in("Bea", "enter")
  expect tab.count(css(".helping")) == 0
  expect tab.texts(css(".way"))
    == ["Workaround: Stan sees to it for Bea, by a pocket watch. Stan's busy month is November."]
}

test "the circle draws a favour until it's handed back, and then a friendship" {
  (cable, pair) = each((Cable.ovens, "stan bea"), (:menu, "noor bea"))
  tab = resume([unplug(cable), :wait, :visit(:bea), plug_in(cable)])
  open_app(tab, "Staff")
  expect tab.texts(css(".key li")) == ["Doing a favour", "Friends", "Acquainted"]
  expect tab.attribute(css(".circle .favour"), "data-between") == pair
  expect tab.count(css(".circle .friendship")) == 0

  _ = have_tea(tab, "Bea")
  expect tab.attribute(css(".circle .friendship"), "data-between") == pair
  expect tab.count(css(".circle .favour")) == 0
}

test "two friendships of one person's share a line" {
  tab = resume([unplug(:ovens), unplug(:menu), :wait, :visit(:bea)])
  look_up(tab, "Bea")
  expect tab.texts(css(".way")) == [
    "Workaround: Stan sees to it for Bea, by a pocket watch. Stan's busy month is November.",
    "Workaround: Bea shares Noor's printer.",
  ]
  expect tab.texts(css(".friendships li"))
    == ["Bea gives Stan and Noor the corner piece of the crumble."]
}
