// The helpers' busy months, and how they give warning of them.
import ../world/calendar { Day, Month, Schedule }
import ../world/jobs { Job }
import ../world/people { Person }

pub data Duty { key helper: Person, month: Month, reason: Text }

// Lists the busy months in the order in which they come.
pub fn rota() -> List<Duty> {
  Person.all.filter_map(duty_of).sorted_by(duty => Int(duty.month))
}

pub fn duty_of(helper: Person) -> Duty? {
  Duty { helper, month: try helper.busy_month, reason: try reason_for(helper) }
}

table reason_for(helper: Person) -> Str? {
  :noor  => "drawing the autumn range"
  :kit   => "revising, for no reason"
  :joyce => "covering everyone's holidays"
  :edith => "facing the shareholders"
  :dev   => "shipping for the autumn rains"
  :stan  => "watching the roof for fireworks"
  else   => none
}

expect Person.all.all(person => (reason_for(person) is none) == (person.busy_month is none))

// This is the second Friday of the month before.
pub fn Duty.warning_day(self) -> Day {
  Schedule.yearly(2, :friday, Month.all[Int(@month) - 1]).first_from(0)
}

pub fn Duty.warning(self, job: Job) -> Text {
  "I've been seeing to {job.title} for {job.person.title}, but I can't in {@month.title}. I'll be {@reason}. I thought that somebody ought to know."
}
