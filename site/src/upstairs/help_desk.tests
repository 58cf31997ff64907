import test_tabs { css, open_tab }
import ../rules/playing { back_on, off, unplug, weeks }
import ../steps {
  clock_in, have_tea, note_on, open_app, pass_weeks, resume, switch_off, wait_for_card,
}

with test_tabs

test "a complaint comes months late, and traces to the entry that caused it" {
  tab = clock_in()
  switch_off(tab, "TELEX")
  pass_weeks(tab, 1)
  switch_off(tab, "DOMESDAY")
  tab.click("Wait for mail")
  expect tab.texts(css(".letter h3")) == ["Progress"] and tab.is_visible("Mon 29 Mar")

  tab.click("Wait for mail")
  expect tab.texts(css(".letter h3")) == ["It worked last April"]
  expect tab.is_visible("Maureen, Wages · Tue 13 Apr")
  tab.click("Trace it to your log")
  expect tab.texts(css(".entry")) == ["No. 2, Mon 11 Jan, 92 days before: Switched off DOMESDAY"]
}

test "a mended ticket is closed with thanks, and still shows the chain as it was" {
  tab = clock_in()
  switch_off(tab, "DOT")
  pass_weeks(tab, 1)
  expect tab.texts(css(".inbox .badge")) == ["Open"]
  tab.click("Trace it to your log")
  tab.click(css(".causes .part", text: "Cable 3"))
  tab.click("Reroute")
  tab.click("To CAXTON")

  expect tab.texts(css(".reply")) == ["Later: Gerald's back! I knew he'd come round."]
  expect tab.count(css(".inbox .badge")) == 0
  tab.click("Trace it to your log")
  expect tab.texts(css(".causes .part")) == ["Cable 3", "DOT"]
  expect tab.texts(css(".causes .cut")) == ["DOT"]
}

test "tickets stay unread until they're opened, even after a reload" {
  tab = clock_in()
  switch_off(tab, "BIG BEN")
  pass_weeks(tab, 1)
  expect tab.texts(css(".unread .sender")) == ["Inês", "Colin"]
  tab.click(css(".subject", text: "Nobody has had lunch"))
  tab.reload()
  expect tab.texts(css(".unread .sender")) == ["Inês"] and tab.texts(css(".count")) == ["1 unread"]
}

test "an ignored ticket closes without thanks, and comes back when its workaround is cut" {
  tab = resume([off(:dot)] + weeks(3))
  expect tab.has_text(css(".outcome"), "Dev gave up on you") and tab.count(css(".reply")) == 0
  switch_off(tab, "MOTHER")
  pass_weeks(tab, 1)
  tab.click(css(".inbox button:has(.badge) .sender", text: "Dev"))
  tab.click("Trace it to your log")
  expect tab.texts(css(".causes .cut")) == ["DOT", "MOTHER"]
  expect tab.texts(css(".entry")) == [
    "No. 1, Mon 4 Jan, 21 days before: Switched off DOT",
    "No. 2, Mon 25 Jan, that morning: Switched off MOTHER",
  ]
}

test "a tab in the background reads no mail until it's brought forward" {
  tab = resume([off(:dot)])
  behind = open_tab("/")
  behind.hide()
  open_app(tab, "Noticeboard")
  pass_weeks(tab, 1)
  expect tab.texts(css(".count")) == ["1 unread"]

  behind.show()
  expect behind.texts(css(".letter h3")) == ["Gerald is sulking"] and tab.count(css(".count")) == 0
}

test "Dev's ticket suggests tea once he has coped alone, and the card says whether he got it" {
  tab = resume([
    off(:dot), off(:bertha), off(:caxton), :wait, :visit(:dev), back_on(:caxton), :wait,
  ])
  report = "Dev gave up on you, and found another way on Mon 18 Jan. Dev has run a lead down the stairs to CAXTON."
  tab.click(css(".sender", text: "Dev"))
  expect tab.texts(css(".outcome")) == ["{report} A cup of tea might make amends."]

  makes_amends = each(false, true)
  if makes_amends {
    _ = have_tea(tab, "Dev")
    open_app(tab, "Help desk")
    tab.click(css(".sender", text: "Dev"))
    expect tab.texts(css(".outcome")) == [report]
  }

  wait_for_card(tab)
  expect note_on(tab, :dev)
    == if makes_amends { "Noticed late" } else { "Let down over the parcel labels" }
}

test "a closed ticket has a tea button for as long as it suggests tea" {
  tab = resume([unplug(:labels)] + weeks(3))
  expect tab.has_text(css(".outcome"), "A cup of tea might make amends.")
  tab.click("Go up for tea (1 week)")
  expect tab.is_visible("Tea with Dev")
  tab.click("Back downstairs")
  expect tab.texts(css(".letter h3")) == ["Gerald is sulking"]
  expect not tab.is_visible("Go up for tea (1 week)")
}

test "the director's memos count the spared machine, and judge the count against that day's target" {
  tab = resume([off(:telex), :spare(:tock)])
  for (date, body) in [
    (
      "Fri 26 Mar",
      "By now I had hoped to see 2 machines retired. Your log shows 2. That is satisfactory. Do not let it go to your head.",
    ),
    (
      "Fri 25 Jun",
      "By now I had hoped to see 4 machines retired. Your log shows 2. I understand that they have switches on them.",
    ),
  ] {
    tab.click("Wait for mail")
    expect tab.is_visible("Mr Strake, Finance director · {date}")
    expect tab.texts(css(".letter .body")) == [body]
  }
}

test "a ticket says that a lead has failed too, and traces to both cuts" {
  tab = resume([unplug(:labels), :wait, :visit(:dev), off(:bertha), :wait])
  expect tab.is_visible("Dev, Dispatch · Mon 18 Jan")
  expect tab.texts(css(".letter .body"))[0].ends_with(" And my own lead has stopped helping.")
  tab.click("Trace it to your log")
  expect tab.is_visible("The workaround was broken too:")
  expect tab.texts(css(".entry")) == [
    "No. 1, Mon 4 Jan, 14 days before: Unplugged Cable 3",
    "No. 3, Mon 18 Jan, that morning: Switched off BERTHA",
  ]
}

test "a ticket says that a borrowed cable has failed too" {
  tab = resume([:trace(:payslips), unplug(:payslips), :visit(:maureen), unplug(:menu)])
  tab.click("Wait for mail")
  expect tab.is_visible("Maureen, Wages · Thu 28 Jan")
  expect tab.texts(css(".letter .body"))[0].ends_with(" And Bea's has gone the same way.")
}
