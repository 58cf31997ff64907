fn dates_of(schedule: Schedule) -> List<Text> {
  List
    .filled_by(last_day + 1, day => day)
    .filter(day => schedule.falls_on(day))
    .map(day => short_date(day))
}

test "the year runs from the first Monday to New Year's Eve" {
  expect short_date(0) == "Mon 4 Jan"
  expect short_date(last_day) == "Fri 31 Dec"
  expect short_date(-4) == "Thu 31 Dec 1998"
}

test "each schedule falls on the days that a 1999 calendar shows" {
  expect dates_of(:weekdays).size == 260
  expect dates_of(:weekly(:friday)).size == 52
  expect dates_of(:monthly(4, :thursday)).size == 12
  expect dates_of(:monthly(4, :thursday))[..4]
    == ["Thu 28 Jan", "Thu 25 Feb", "Thu 25 Mar", "Thu 22 Apr"]
  expect dates_of(:yearly(1, :monday, :june)) == ["Mon 7 Jun"]
}

test "a yearly job is found in the years on either side" {
  schedule = Schedule.yearly(1, :monday, :june)
  expect short_date(schedule.last_before(0)) == "Mon 1 Jun 1998"
  expect short_date(schedule.first_from(last_day)) == "Mon 5 Jun 2000"
  expect schedule.first_from(154) == 154
}
