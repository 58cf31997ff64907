// The year 1999, and the rhythms on which jobs come round.
import time

// Days are counted from the technician's first, which is Monday 4 January 1999.
pub type Day = Int

pub const weeks_in_year = 52
pub const last_day = 361  // This is Friday 31 December.

const first_day_since_1970 = 10_595
const ordinals: List<Text> = ["first", "second", "third", "fourth"]

// These are the days that a time.Date can hold, in the years from 0 to 9999.
pub type DatedDay = Int where -730_123 <= it <= 2_922_301

pub table Weekday | title: Str {
  monday          | "Monday"
  tuesday         | "Tuesday"
  wednesday       | "Wednesday"
  thursday        | "Thursday"
  friday          | "Friday"
  saturday        | "Saturday"
  sunday          | "Sunday"
}

pub table Month | title: Str {
  january       | "January"
  february      | "February"
  march         | "March"
  april         | "April"
  may           | "May"
  june          | "June"
  july          | "July"
  august        | "August"
  september     | "September"
  october       | "October"
  november      | "November"
  december      | "December"
}

// Every month has a first to a fourth of each weekday.
pub type Nth = Int where 1 <= it <= 4

pub type Schedule = weekdays | weekly(Weekday) | monthly(Nth, Weekday) | yearly(Nth, Weekday, Month)

fn date(day: DatedDay) -> time.Date { time.Date.from_day_number(first_day_since_1970 + day) }

fn weekday_of(day: Day) -> Weekday { Weekday.all[day.floor_mod(7)] }

pub fn month_of(day: DatedDay) -> Month { Month.all[date(day).month - 1] }

fn is_nth(day: DatedDay, nth: Nth, weekday: Weekday) -> Bool {
  weekday_of(day) == weekday and Int(date(day).day).ceil_div(7) == nth
}

pub fn Schedule.falls_on(self, day: DatedDay) -> Bool {
  match self {
    :weekdays => weekday_of(day) is not (:saturday | :sunday)
    :weekly(weekday) => weekday_of(day) == weekday
    :monthly(nth, weekday) => is_nth(day, nth, weekday)
    :yearly(nth, weekday, month) => is_nth(day, nth, weekday) and month_of(day) == month
  }
}

pub fn Schedule.first_from(self, start: Day) -> Day {
  var day = start
  while not @falls_on(day) { day += 1 }
  day
}

pub fn Schedule.last_before(self, end: Day) -> Day {
  var day = end - 1
  while not @falls_on(day) { day -= 1 }
  day
}

pub fn Schedule.in_words(self) -> Text {
  match self {
    :weekdays => "every working day"
    :weekly(weekday) => "every {weekday.title}"
    :monthly(nth, weekday) => "on the {ordinals[nth - 1]} {weekday.title} of each month"
    :yearly(_, _, month) => "once a year, in {month.title}"
  }
}

// Gives a date such as "Mon 4 Jan", with its year if that isn't 1999.
pub fn short_date(day: DatedDay) -> Text {
  found = date(day)
  text = "{weekday_of(day).title.first_bytes(3)} {found.day} {month_of(day).title.first_bytes(3)}"
  if found.year == 1999 { text } else { "{text} {found.year}" }
}
