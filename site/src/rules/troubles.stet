// A trouble lasts from a symptom until its job runs again.
import ../world/calendar { Day }
import ../world/people { Person }
import ./logbook { Move }
import ./symptoms { Symptom }

// People wait this many days before they give up on the technician. No move takes longer, so
// there's always a chance to answer in time, unless the year ends first.
pub const patience = 14

claim every move: Move { 7 * move.weeks() <= patience }

// The technician mended the chain, or came upstairs and helped to find a workaround, or else the
// person coped by finding one alone, or their busy helper had time again.
pub type Outcome = mended | helped | coped | resumed(Person)

pub data Ending { day: Day, outcome: Outcome }
pub data Trouble { symptom: Symptom, ending: Ending? = none }

// Returns the last day on which an answer is in time.
pub fn Trouble.deadline(self) -> Day { @symptom.day + patience }

pub fn Trouble.was_left_too_long(self, today: Day) -> Bool {
  ending = @ending else return today > @deadline()
  ending.outcome == :coped or ending.day > @deadline()
}
