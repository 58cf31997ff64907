import test_tabs { css, wait }
import ../rules/playing { off, weeks }
import ../steps { clock_in, double_press, look_up, resume, switch_off }

with test_tabs

test "in a quiet year, Wait for mail stops at each of four memos, and then at the card" {
  tab = clock_in()
  for date in ["Mon 29 Mar", "Mon 28 Jun", "Mon 27 Sep", "Mon 6 Dec", "Fri 31 Dec"] {
    expect not tab.is_visible("Sorry you're leaving")
    tab.click("Wait for mail")
    expect tab.texts(css(".today b")) == [date]
  }

  expect tab.is_visible("Sorry you're leaving")
}

test "a double click on Wait for mail stops at Dev's complaint, and a separate click goes on" {
  tab = clock_in()
  switch_off(tab, "DOT")
  tab.double_click("Wait for mail")
  expect tab.texts(css(".today b")) == ["Mon 11 Jan"]
  expect tab.texts(css(".inbox button:has(.badge) .sender")) == ["Dev"]

  tab.click("Wait for mail")
  expect tab.texts(css(".today b")) == ["Mon 25 Jan"]
}

test "Next week counts both halves of a double click" {
  tab = clock_in()
  tab.double_click("Next week")
  expect tab.texts(css(".today b")) == ["Mon 18 Jan"]
}

test "of all that spends time, only Next week counts a double click or a double tap twice" {
  set_time_limit(120s)
  tab = resume([off(:dot)])
  look_up(tab, "Dev")
  tab.press_in("Cable 3", "enter")
  (control, date) = each(
    ("Go up for tea (1 week)", "Mon 11 Jan"),
    ("Trace upstairs (2 weeks)", "Mon 18 Jan"),
    ("To CAXTON", "Mon 18 Jan"),
    ("Next week", "Mon 18 Jan"),
    ("Wait for mail", "Mon 11 Jan"),
  )
  if control == "To CAXTON" { tab.click("Reroute") }
  double_press(tab, control)
  expect tab.texts(css(".today b")) == [date]
}

test "a double press that ends the year leaves the card open" {
  set_time_limit(120s)
  tab = resume(weeks(50))
  double_press(tab, "Wait for mail")
  expect tab.is_visible("Sorry you're leaving") and tab.count(css("dialog")) == 1
}

test "separate clicks, taps and keys each wait for mail" {
  set_time_limit(120s)
  tab = resume([off(:dot)])
  press = each("click", "tap", "enter", "space")
  for date in ["Mon 11 Jan", "Mon 25 Jan", "Mon 29 Mar"] {
    match press {
      "click" => tab.click("Wait for mail")
      "tap" => {
        tab.tap("Wait for mail")
        wait(500ms)
      }
      else => tab.press_in("Wait for mail", press)
    }

    expect tab.texts(css(".today b")) == [date]
  }
}
