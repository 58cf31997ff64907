// What the staff rely on the basement for.
import ./cables { Cable }
import ./calendar { DatedDay, Day, Schedule, last_day }
import ./people { Person }

pub table Job  | person: Person | cable: Cable  | schedule: Schedule                | title: Str {
  labels       | :dev           | :labels       | :weekdays                         | "the parcel labels"
  hooter       | :colin         | :hooter       | :weekdays                         | "the factory hooter"
  ovens        | :bea           | :ovens        | :weekdays                         | "the oven timer"
  forecast     | :stan          | :forecast     | :weekdays                         | "the rain forecast"
  menu         | :bea           | :menu         | :weekly(:monday)                  | "the canteen menu"
  orders       | :ines          | :orders       | :weekly(:tuesday)                 | "the Lisbon orders"
  chess        | :wilf          | :chess        | :weekly(:thursday)                | "the chess game"
  ledger       | :finch         | :ledger       | :weekly(:friday)                  | "the ledger"
  birthdays    | :joyce         | :birthdays    | :monthly(1, :tuesday)             | "the birthday list"
  patterns     | :noor          | :patterns     | :monthly(2, :tuesday)             | "the cutting patterns"
  guarantees   | :wilf          | :guarantees   | :monthly(3, :wednesday)           | "the guarantee book"
  franking     | :kit           | :franking     | :monthly(3, :friday)              | "the franking machine"
  payslips     | :maureen       | :payslips     | :monthly(4, :thursday)            | "the payslips"
  tax          | :maureen       | :tax          | :yearly(2, :tuesday, :april)      | "the tax forms"
  night_school | :kit           | :night_school | :yearly(3, :monday, :june)        | "the exam entry"
  stocktake    | :colin         | :stocktake    | :yearly(4, :monday, :september)   | "the stocktake"
  lemon_tree   | :edith         | :lemon_tree   | :yearly(1, :wednesday, :november) | "the lemon tree's heater"
  letters      | :edith         | :letters      | :yearly(1, :monday, :december)    | "the Christmas letters"
}

pub fn Job.is_needed_on(self, day: Day) -> Bool {
  claim never panics

  0 <= day <= last_day and @schedule.falls_on(day)
}

const days_next_due: List<DatedDay> = Job.all.map(job => job.schedule.first_from(last_day + 1))

// Returns the first day on which the job is needed once the technician has gone.
pub fn Job.next_due(self) -> DatedDay { days_next_due[Int(self)] }

// Nobody would trouble the help desk about these. When one breaks, a notice just fails to appear.
pub fn Job.is_quiet(self) -> Bool {
  self is :forecast | :menu | :chess | :birthdays | :night_school | :lemon_tree
}

pub fn jobs_of(person: Person) -> List<Job> { Job.all.filter(job => job.person == person) }

// Nobody has two jobs of a kind, so two jobs at one tea never want the same favour.
pub proof fn kinds_differ(job: Job) {
  claim every other: Job {
    if other != job and other.person == job.person { other.cable.kind() != job.cable.kind() }
  }
}

// Some cables go upstairs to nobody at all.
pub fn job_on(cable: Cable) -> Job? { Job.all.first_where(job => job.cable == cable) }
