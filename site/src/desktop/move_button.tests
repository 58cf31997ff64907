import test_tabs { css, wait }
import ../rules/logbook { Move }
import ../rules/playing { off, unplug }
import ../steps { Screen, clock_in, deeds, double_press, double_tap, resume, show_basement_on }

with test_tabs

test "a double press switches DOT on, and a separate click switches it off" {
  set_time_limit(120s)
  tab = resume([off(:dot), :wait])
  tab.click("DOT")
  double_press(tab, "Switch on")
  expect tab.is_visible("Running. It needs no other machine.")
  expect deeds(tab) == ["Switched off DOT", "Switched on DOT"]

  tab.click("Switch off")
  expect tab.texts(css(".unit.off")) == ["DOT"]
}

test "a double press unplugs a cable or spares a machine, with one entry and in no time" {
  set_time_limit(120s)
  tab = clock_in()
  (part, button, entry, drawn) = each(
    ("Cable 3", "Unplug", "Unplugged Cable 3", ".wire.loose"),
    ("DOT", "Quietly spare", "Put the dust sheet over DOT", ".dust-sheet"),
  )
  tab.press_in(part, "enter")
  double_press(tab, button)
  expect deeds(tab) == [entry] and tab.count(css(drawn)) == 1
  expect tab.texts(css(".today b")) == ["Mon 4 Jan"]
}

test "separate clicks, taps and keys each make a move" {
  set_time_limit(120s)
  tab = clock_in()
  tab.press_in("DOT", "enter")
  press = each("click", "tap", "enter", "space")
  for button in ["Switch off", "Switch on", "Switch off"] {
    match press {
      "click" => tab.click(button)
      "tap" => {
        tab.tap(button)
        wait(500ms)
      }
      else => tab.press_in(button, press)
    }
  }

  expect deeds(tab) == ["Switched off DOT", "Switched on DOT", "Switched off DOT"]
}

test "quick taps that switch off two machines aren't a double tap" {
  tab = clock_in()
  for machine in ["DOT", "TELEX"] {
    tab.tap(machine)
    tab.tap("Switch off")
  }

  expect deeds(tab) == ["Switched off DOT", "Switched off TELEX"]
}

// The buttons are read off the page, so one that's added later is tried too.
test "on every button of the panel that makes a move, a double press does just what one click does" {
  set_time_limit(120s)
  screen = each(Screen.monitor, Screen.phone)
  (part, moves): (Text, List<Move>) = each(
    ("DOT", []),
    ("DOT", [off(:dot)]),
    ("DOT", [Move.spare(:dot)]),
    ("Cable 4", []),
    ("Cable 4", [unplug(:payslips), :trace(:payslips)]),
  )
  offered = css(".inspector .actions button:not([aria-disabled=true], [aria-haspopup])")
  tab = resume([Move.wait] + moves)
  show_basement_on(tab, screen)
  tab.press_in(part, "enter")
  (before, buttons) = (tab.stored(:local, "year"), tab.texts(offered))
  expect not buttons.is_empty()
  for button in buttons {
    var saves = List<Text?>()
    for is_double in [false, true] {
      tab.store(:local, "year", before)
      wait(1s)
      if not is_double {
        tab.click(button)
      } else if screen == :phone {
        double_tap(tab, button)
      } else {
        tab.double_click(button)
      }

      saves.push(tab.stored(:local, "year"))
      if tab.is_visible("Back downstairs") { tab.press("escape") }
    }

    expect saves[0] != before and saves[1] == saves[0]
  }
}
