// Putting the chosen part down with Escape.
import test_tabs { BrowserTab, css, role, wait }
import ../rules/playing { off }
import ../steps { Screen, clock_in, open_app, resume, use_screen }
import ../world/cables { Cable }
import ../world/machines { Machine }

with test_tabs

const nothing_chosen = "Choose a machine or a cable"

fn heading(tab: BrowserTab) -> Text { tab.texts(css(".inspector h3")).join("") }

test "Escape puts the chosen part down, and brings back the hints" {
  tab = clock_in()
  tab.press_in("DOT", "enter")
  expect not tab.is_visible("A lamp lights")
  tab.press("escape")
  expect tab.is_visible("A lamp lights") and tab.count(css(".dimmed")) == 0
}

test "the keyboard can make every choice that the pointer can, which is any part or none" {
  set_time_limit(120s)
  tab = clock_in()
  key = each("enter", "space")
  for title in Cable.all.map(cable => cable.title()) + Machine.all.map(it => "{it.title}") {
    tab.press_in(title, key)
    expect heading(tab) == title
    tab.press("escape")
    expect heading(tab) == nothing_chosen
    expect tab.count(css(".dimmed")) == 0 and tab.is_focused(title)
  }
}

test "Escape puts the part down after a move, and after choosing it by its button" {
  set_time_limit(120s)
  tab = clock_in()
  use_screen(tab, :laptop)
  for (button, chosen) in [
    ("Switch off", "DOT"), ("Next week", "DOT"), ("Look at Cable 3", "Cable 3"),
  ] {
    tab.click("DOT")
    tab.click(button)
    expect heading(tab) == chosen
    tab.press("escape")
    expect heading(tab) == nothing_chosen and tab.texts(css(".unit.off")) == ["DOT"]
  }
}

test "Escape closes Reroute's menu, and a second Escape puts the cable down" {
  tab = clock_in()
  use_screen(tab, :laptop)
  tab.press_in("Cable 3", "enter")
  tab.click("Reroute")
  expect tab.is_visible("To CAXTON")
  tab.press("escape")
  expect not tab.is_visible("To CAXTON") and heading(tab) == "Cable 3"
  tab.press("escape")
  expect heading(tab) == nothing_chosen
}

// This goes backward, since Escape takes away the panel's buttons, and Tab would start them again.
test "Escape puts the part down from every stop of the keyboard, whichever program is open" {
  set_time_limit(120s)
  tab = resume([off(:dot), :wait])
  (screen, app, start) = each(
    (Screen.monitor, "Help desk", "Next week"),
    (:monitor, "Staff", "Cable 2"),
    (:monitor, "Your log", "Cable 2"),
    (:phone, "Basement", "Cable 2"),
  )
  use_screen(tab, screen)
  open_app(tab, app)
  tab.focus(start)
  while not tab.is_focused(css("[role=tab][aria-selected=true]")) {
    tab.press("shift+tab")
    tab.fire_event("DOT", "click")
    expect heading(tab) == "DOT"
    tab.press("escape")
    expect heading(tab) == nothing_chosen
  }
}

test "Escape puts the part down past a grey button's reason, from a search, and with no focus" {
  set_time_limit(120s)
  tab = resume([:spare(:dot)])
  open_app(tab, "Your log")
  place = each("focus", "hover", "search", "nowhere")
  for _ in 0..2 {
    tab.press_in("DOT", "enter")
    match place {
      "focus" => tab.press_in("Take the sheet off", "shift+tab")
      "hover" => tab.hover("Switch off")
      "search" => tab.type("Search the log", "sheet")
      else => tab.click(css(".quota"))
    }

    wait(1s)
    expect tab.is_visible(role(:tooltip)) == (place is "focus" | "hover")
    tab.press("escape")
    expect heading(tab) == nothing_chosen and not tab.is_visible(role(:tooltip))
    tab.hover(css(".quota"))
  }
}

test "Escape closes only the menu or the dialog that's open, even if it's held down" {
  set_time_limit(120s)
  clicks: List<Text> = each(
    ["Reroute"],
    ["Menu"],
    ["Menu", "How to play"],
    ["Menu", "Start the year again"],
    ["Trace upstairs (2 weeks)"],
  )
  tab = clock_in()
  tab.press_in("Cable 3", "enter")
  for button in clicks { tab.click(button) }
  open = css("dialog, [role=menu]")
  expect tab.count(open) == 1
  tab.key_down("escape")
  tab.key_repeat("escape")
  tab.key_up("escape")
  expect tab.count(open) == 0 and heading(tab) == "Cable 3"
  tab.press("escape")
  expect heading(tab) == nothing_chosen
}

test "Escape closes only a trip's report, even after a click outside it" {
  tab = clock_in()
  tab.press_in("Cable 3", "enter")
  tab.click("Trace upstairs (2 weeks)")
  wait(1s)
  tab.point_at(css("dialog"), -40.0, -40.0)
  tab.pointer_down()
  tab.pointer_up()
  expect tab.is_visible("Back downstairs")
  tab.press("escape")
  expect not tab.is_visible("Back downstairs") and heading(tab) == "Cable 3"
}

test "on a phone, Escape in another program leaves the part chosen" {
  tab = clock_in()
  tab.press_in("DOT", "enter")
  use_screen(tab, :phone)
  open_app(tab, "Staff")
  tab.press("escape")
  open_app(tab, "Basement")
  expect heading(tab) == "DOT"
}
