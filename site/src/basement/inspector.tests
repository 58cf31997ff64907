// The line that says what a cut would stop.
import test_tabs { BrowserTab, css }
import ../rules/logbook { Move }
import ../rules/playing { crowded_year, off, plug_in, stan_helps_bea, unplug, until }
import ../steps { Screen, clock_in, have_tea, open_app, resume, show_basement_on, wait_for_card }
import ../world/cables { Cable }
import ../world/machines { Machine }

with test_tabs

const nothing = "Would stop nothing today."
const oven_timer = "Would stop: the oven timer (Bea)."

fn line(tab: BrowserTab) -> Text { tab.texts(css(".would-stop")).join("\n") }

fn line_on(tab: BrowserTab, part: Str) -> Text {
  tab.press_in(part, "enter")
  expect tab.texts(css(".inspector h3")) == [part]
  line(tab)
}

test "DOT names both its jobs at no cost, except while it's under the dust sheet" {
  both = "Would stop: the parcel labels (Dev), the canteen menu (Bea)."
  tab = resume([:trace(:labels), :trace(:menu)])
  saved = tab.stored(:local, "year")
  expect line_on(tab, "DOT") == both
  expect line_on(tab, "Cable 3") == "Would stop: the parcel labels (Dev)."
  expect tab.stored(:local, "year") == saved
  open_app(tab, "Your log")
  expect tab.texts(css(".today b")) == ["Mon 1 Feb"] and tab.count(css(".deed")) == 2

  tab.press_in("DOT", "enter")
  tab.click("Quietly spare")
  expect line(tab) == ""
  tab.click("Take the sheet off")
  expect line(tab) == both
}

test "TELEX would stop nothing, and has no line once it's off, nor has any part after the year" {
  set_time_limit(120s)
  tab = resume([:trace(:bombay)])
  expect line_on(tab, "Cable 7") == nothing and line_on(tab, "TELEX") == nothing
  tab.click("Switch off")
  expect line(tab) == "" and tab.is_visible("1 of 8 retired")
  wait_for_card(tab)
  tab.click("See what you missed")
  for title in Cable.all.map(cable => cable.title()) + Machine.all.map(it => "{it.title}") {
    expect line_on(tab, title) == ""
  }
}

test "a cut reaches through a link, and doesn't name a job that's broken already" {
  tab = resume([:trace(:letters), :trace(:drawing_office), :trace(:birthdays)])
  expect line_on(tab, "TEMP2")
    == "Would stop: the birthday list (Joyce), the Christmas letters (Miss Marlow)."
  expect line_on(tab, "QUILL's link") == "Would stop: the Christmas letters (Miss Marlow)."
  tab.press_in("Cable 16", "enter")
  tab.click("Unplug")
  expect line(tab) == ""
  expect line_on(tab, "TEMP2") == "Would stop: the birthday list (Joyce)."
  expect line_on(tab, "QUILL's link") == nothing
}

test "Stan would carry the oven timer, until his busy month" {
  moves = stan_helps_bea() + [plug_in(:ovens)]
  expect line_on(resume(moves), "Cable 2") == nothing
  tab = resume(until(moves, "25 Oct"))
  expect line_on(tab, "Cable 2") == nothing
  tab.click("Next week")
  expect tab.texts(css(".today b")) == ["Mon 1 Nov"] and line(tab) == oven_timer
}

test "Stan wouldn't carry the oven timer once it's handed back" {
  tab = resume(stan_helps_bea() + [plug_in(:ovens)])
  expect line_on(tab, "Cable 2") == nothing
  _ = have_tea(tab, "Bea")
  expect tab.texts(css(".today b")) == ["Mon 25 Jan"] and line(tab) == oven_timer
}

test "a lent cable would stop its borrower, unless their own cable is back" {
  tab = resume([:trace(:payslips), :trace(:menu), unplug(:payslips), :visit(:maureen)])
  expect line_on(tab, "Cable 6") == "Would stop: the canteen menu (Bea), the payslips (Maureen)."
  tab.press_in("Cable 4", "enter")
  tab.click("Plug back in")
  expect line(tab) == nothing
  expect line_on(tab, "Cable 6") == "Would stop: the canteen menu (Bea)."
}

test "a cut reaches through a lead" {
  tab = resume([
    :trace(:labels), :trace(:payslips), :trace(:typing_pool), unplug(:labels), :visit(:dev),
  ])
  for part in ["BERTHA", "BERTHA's link"] {
    expect line_on(tab, part) == "Would stop: the parcel labels (Dev), the payslips (Maureen)."
  }
}

test "a job is named once when a cut would take both its own chain and its workaround" {
  tab = resume([:trace(:labels), unplug(:labels), :visit(:dev), :reroute(:labels, :bertha)])
  expect line_on(tab, "Cable 3") == nothing
  expect line_on(tab, "BERTHA")
    == "Would stop: the parcel labels (Dev). Might also stop: whatever is on untraced cables 4 and 11."
}

test "untraced cables read alike, whether they go to somebody or to nobody" {
  tab = clock_in()
  expect line_on(tab, "Cable 3") == "Might stop: whatever is on untraced cable 3."
  expect line_on(tab, "MOTHER")
    == "Might stop: whatever is on untraced cables 1, 4, 5, 8, 11 and 13."
  expect line_on(tab, "Cable 7") == "Might stop: whatever is on untraced cable 7."
  expect tab.count(css(".harmful, .harmless")) == 0
  tab.click("Trace upstairs (2 weeks)")
  tab.click("Back downstairs")
  expect line(tab) == nothing and tab.count(css(".harmless")) == 1
}

test "a machine that's no use already would stop nothing, whoever is on it" {
  expect line_on(resume([off(:big_ben)]), "MOTHER") == nothing
}

test "a workaround whose silence is unheard might stop, and its job is named if a tea told of it" {
  moves: List<Move> = [unplug(:menu), :trace(:patterns), :wait]
  noor = "Would stop: the cutting patterns (Noor)."
  expect line_on(resume(moves), "MAGPIE")
    == "{noor} Might also stop: a job of Bea's, whatever is on untraced cable 9."
  expect line_on(resume([Move.visit(:bea)] + moves), "CAXTON")
    == "{noor} Might also stop: the canteen menu (Bea)."
  expect line_on(resume(moves + [Move.visit(:bea)]), "CAXTON")
    == "Would stop: the canteen menu (Bea), the cutting patterns (Noor)."
}

fn is_in_sight(tab: BrowserTab, selector: Str) -> Bool {
  frame = tab.bounding_box(css(".contents:has(.inspector)"))
  box = tab.bounding_box(css(selector))
  frame.y <= box.y
    and box.y + box.height <= frame.y + frame.height
    and frame.x <= box.x
    and box.x + box.width <= frame.x + frame.width
}

test "a long line can be read whole, with all of the panel's buttons in sight" {
  set_time_limit(120s)
  tab = resume(crowded_year())
  show_basement_on(tab, each(Screen.laptop, Screen.phone))
  for (part, jobs) in [("BIG BEN", 11), ("MOTHER's link", 8), ("MOTHER", 8), ("Cable 10", 2)] {
    expect line_on(tab, part).split('(').list().size == jobs + 1
    expect is_in_sight(tab, ".inspector") and is_in_sight(tab, ".would-stop")
    expect not tab.overflows_horizontally(css(".inspector"))
  }
}

test "on a short phone, a long line leaves the buttons that act on the part in sight" {
  tab = resume(crowded_year())
  show_basement_on(tab, :small_phone)
  for part in ["BIG BEN", "MOTHER's link"] {
    expect line_on(tab, part).starts_with("Would stop: ")
    expect is_in_sight(tab, ".inspector .actions")
  }
}
