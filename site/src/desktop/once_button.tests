// A double click or a double tap makes one move, on every control that makes one but "Next week".
import test_tabs { BrowserTab, css, wait }
import ../rules/logbook { Move }
import ../rules/playing { crowded_year, off, unplug, weeks }
import ../steps { Screen, clock_in, deeds, look_up, resume, show_basement_on, switch_off }

with test_tabs

// The second tap lands on the same spot, whatever the first has put there.
fn double_tap(tab: BrowserTab, target: Str) {
  box = tab.bounding_box(target)
  (x, y) = (box.x + box.width / 2.0, box.y + box.height / 2.0)
  for _ in 0..2 {
    surface = css(if tab.is_visible(css("dialog")) { "dialog" } else { "html" })
    corner = tab.bounding_box(surface)
    tab.finger_down(surface, x - corner.x, y - corner.y)
    tab.finger_up()
    wait(300ms)
  }
}

fn double_press(tab: BrowserTab, target: Str) {
  if each(true, false) { tab.double_click(target) } else { double_tap(tab, target) }
}

test "a double press switches DOT on, and a separate click switches it off" {
  set_time_limit(120s)
  tab = resume([off(:dot), :wait])
  tab.click("DOT")
  double_press(tab, "Switch on")
  expect tab.is_visible("Running. It needs no other machine.")
  expect deeds(tab) == ["Switched off DOT", "Switched on DOT"]

  tab.click("Switch off")
  expect tab.texts(css(".unit.off")) == ["DOT"]
}

test "a double press unplugs a cable or spares a machine, with one entry and in no time" {
  set_time_limit(120s)
  tab = clock_in()
  (part, button, entry, drawn) = each(
    ("Cable 3", "Unplug", "Unplugged Cable 3", ".wire.loose"),
    ("DOT", "Quietly spare", "Put the dust sheet over DOT", ".dust-sheet"),
  )
  tab.press_in(part, "enter")
  double_press(tab, button)
  expect deeds(tab) == [entry] and tab.count(css(drawn)) == 1
  expect tab.texts(css(".today b")) == ["Mon 4 Jan"]
}

test "separate clicks, taps and keys each make a move" {
  set_time_limit(120s)
  tab = clock_in()
  tab.press_in("DOT", "enter")
  press = each("click", "tap", "enter", "space")
  for button in ["Switch off", "Switch on", "Switch off"] {
    match press {
      "click" => tab.click(button)
      "tap" => {
        tab.tap(button)
        wait(500ms)
      }
      else => tab.press_in(button, press)
    }
  }

  expect deeds(tab) == ["Switched off DOT", "Switched on DOT", "Switched off DOT"]
}

test "quick taps that switch off two machines aren't a double tap" {
  tab = clock_in()
  for machine in ["DOT", "TELEX"] {
    tab.tap(machine)
    tab.tap("Switch off")
  }

  expect deeds(tab) == ["Switched off DOT", "Switched off TELEX"]
}

// The buttons are read off the page, so one that's added later is tried too.
test "on every button of the panel that makes a move, a double press does just what one click does" {
  set_time_limit(120s)
  screen = each(Screen.monitor, Screen.phone)
  (part, moves): (Text, List<Move>) = each(
    ("DOT", []),
    ("DOT", [off(:dot)]),
    ("DOT", [Move.spare(:dot)]),
    ("Cable 4", []),
    ("Cable 4", [unplug(:payslips), :trace(:payslips)]),
  )
  offered = css(".inspector .actions button:not([aria-disabled=true], [aria-haspopup])")
  tab = resume([Move.wait] + moves)
  show_basement_on(tab, screen)
  tab.press_in(part, "enter")
  (before, buttons) = (tab.stored(:local, "year"), tab.texts(offered))
  expect not buttons.is_empty()
  for button in buttons {
    var saves = List<Text?>()
    for is_double in [false, true] {
      tab.store(:local, "year", before)
      wait(1s)
      if not is_double {
        tab.click(button)
      } else if screen == :phone {
        double_tap(tab, button)
      } else {
        tab.double_click(button)
      }

      saves.push(tab.stored(:local, "year"))
      if tab.is_visible("Back downstairs") { tab.press("escape") }
    }

    expect saves[0] != before and saves[1] == saves[0]
  }
}

test "a double press makes one move even though the long line goes, and its button moves" {
  set_time_limit(120s)
  tab = resume(crowded_year())
  screen = each(Screen.monitor, Screen.phone)
  show_basement_on(tab, screen)
  tab.press_in("BIG BEN", "enter")
  for (button, off_count) in [("Switch off", 1), ("Switch on", 0)] {
    if screen == :phone { double_tap(tab, button) } else { tab.double_click(button) }
    expect tab.count(css(".unit.off")) == off_count
    expect tab.texts(css(".inspector h3")) == ["BIG BEN"] and tab.is_disabled("Show all")
  }
}

test "a double click is one tea" {
  tab = clock_in()
  look_up(tab, "Bea")
  tab.double_click("Go up for tea (1 week)")
  tab.click("Back downstairs")
  expect tab.is_visible("51 weeks left")
}

test "a double click on Wait for mail stops at Dev's complaint, and a separate click goes on" {
  tab = clock_in()
  switch_off(tab, "DOT")
  tab.double_click("Wait for mail")
  expect tab.texts(css(".today b")) == ["Mon 11 Jan"]
  expect tab.texts(css(".inbox button:has(.badge) .sender")) == ["Dev"]

  tab.click("Wait for mail")
  expect tab.texts(css(".today b")) == ["Mon 25 Jan"]
}

test "Next week counts both halves of a double click" {
  tab = clock_in()
  tab.double_click("Next week")
  expect tab.texts(css(".today b")) == ["Mon 18 Jan"]
}

test "of all that spends time, only Next week counts a double click or a double tap twice" {
  set_time_limit(120s)
  tab = resume([off(:dot)])
  look_up(tab, "Dev")
  tab.press_in("Cable 3", "enter")
  (control, date) = each(
    ("Go up for tea (1 week)", "Mon 11 Jan"),
    ("Trace upstairs (2 weeks)", "Mon 18 Jan"),
    ("To CAXTON", "Mon 18 Jan"),
    ("Next week", "Mon 18 Jan"),
    ("Wait for mail", "Mon 11 Jan"),
  )
  if control == "To CAXTON" { tab.click("Reroute") }
  double_press(tab, control)
  expect tab.texts(css(".today b")) == [date]
}

test "a double press that ends the year leaves the card open" {
  set_time_limit(120s)
  tab = resume(weeks(50))
  double_press(tab, "Wait for mail")
  expect tab.is_visible("Sorry you're leaving") and tab.count(css("dialog")) == 1
}

test "separate clicks, taps and keys each wait for mail" {
  set_time_limit(120s)
  tab = resume([off(:dot)])
  press = each("click", "tap", "enter", "space")
  for date in ["Mon 11 Jan", "Mon 25 Jan", "Mon 29 Mar"] {
    match press {
      "click" => tab.click("Wait for mail")
      "tap" => {
        tab.tap("Wait for mail")
        wait(500ms)
      }
      else => tab.press_in("Wait for mail", press)
    }

    expect tab.texts(css(".today b")) == [date]
  }
}
