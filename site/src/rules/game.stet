// The year as it stands, what's always true of it, and what can be asked of it.
import ../world/cables { Cable }
import ../world/calendar { Day, last_day, weeks_in_year }
import ../world/jobs { Job, jobs_of, kinds_differ }
import ../world/people { Person }
import ./history {
  could_run_on, had_occasion, had_tea_on, helper_on, is_called_for, is_earned, is_traceable, log_on,
  was_waited_for_on, was_worked_around_on, way_on,
}
import ./knowledge
import ./logbook { Entry, Move, Part }
import ./refusals { Refusal }
import ./symptoms { can_run, symptom_on }
import ./troubles { Ending, Outcome, Trouble }
import ./wiring
import ./workarounds {
  Way, Workaround, choices_remain, choose, is_free, knowledge_only_grows, knows_of, taken_by,
  way_for, would_serve,
}

// The first three parts have the code that changes a game, and the rest are only for the prover.
part game/moves, game/tea, game/work, game/terms, game/lemmas, game/theorems

pub type Game {
  pub readonly today: Day = 0,  // This day's work hasn't begun yet.
  pub readonly log: List<Entry> = [],
  pub readonly troubles: List<Trouble> = [],
  pub readonly workarounds: List<Workaround> = [],
  pub readonly last_runs: Map<Job, Day> = Map(),
  pub readonly last_traffic: Map<Cable, Day> = Map(),
}
  claim every entry in @log { entry.day <= @today }
  claim wiring.is_sound(@log)
  // Every complaint and silence comes from a real need, and can be traced to the log.
  claim every trouble in @troubles {
    trouble.symptom.day < @today and is_traceable(trouble.symptom, @log)
  }
  // A symptom names the workaround that was in force on its day.
  claim every trouble in @troubles {
    trouble.symptom.way == way_on(@workarounds, trouble.symptom.job, trouble.symptom.day)
  }
  // A trouble only ends in the way that its outcome says.
  claim every trouble in @troubles {
    if trouble.ending is some(ending) {
      ending.day < @today and is_earned(ending, trouble.symptom, @log, @workarounds)
    }
  }
  // Someone who's already waiting doesn't complain again.
  claim every later in 0..@troubles.size {
    every earlier in 0..later {
      if @troubles[earlier].symptom.job == @troubles[later].symptom.job {
        @troubles[earlier].ending is some(ending) and ending.day < @troubles[later].symptom.day
      }
    }
  }
  // Nobody looks for a workaround except over tea, or after waiting for a fortnight.
  claim every made in @workarounds {
    made.day < @today and had_occasion(made.job, made.day, @log, @troubles)
  }
  // Nothing is handed back except over tea.
  claim every made in @workarounds {
    if made.way is none { had_tea_on(@log, made.job.person, made.day) }
  }
  // A workaround is only made for a broken job, is of that job's kind, and works on its day. It's
  // only handed back when the job's own chain is whole.
  claim every i in 0..@workarounds.size { is_called_for(@workarounds[i], @workarounds[..i], @log) }
  // Every workaround uses a person or a machine that its inventor knew at the time.
  claim every i in 0..@workarounds.size {
    if @workarounds[i].way is some(way) {
      knows_of(@workarounds[..i], @workarounds[i].job.person, way)
    }
  }
  // No colleague ever holds two jobs, and no cable is ever lent to two.
  claim every job: Job {
    every other: Job {
      if job != other and way_for(@workarounds, job) is some(:by_hand(_) | :borrow(_)) {
        way_for(@workarounds, other) != way_for(@workarounds, job)
      }
    }
  }

pub fn Game.new() -> Game { Game {} }

pub fn Game.weeks_left(self) -> Int { weeks_in_year - @today / 7 }

pub fn Game.is_over(self) -> Bool { @weeks_left() <= 0 }

pub fn Game.way_for(self, job: Job) -> Way? { way_for(@workarounds, job) }

// Returns the job that this person is doing by hand, even if they're too busy for it just now.
pub fn Game.job_held_by(self, helper: Person) -> Job? { taken_by(@workarounds, :by_hand(helper)) }

pub fn Game.can_run(self, job: Job) -> Bool { @can_run_as_things_stand(job, @today) }

// Asks about another date with today's basement and workarounds, so the date only decides which
// helper is busy. The card asks this of a day next year. Tea and the day's work ask it of their own
// day, since `today` has moved on by then. For the basement of an earlier day, see past.stet.
pub fn Game.can_run_as_things_stand(self, job: Job, day: Day) -> Bool {
  can_run(@log, job, @way_for(job), day)
}

fn Game.has_own_chain(self, job: Job) -> Bool { not wiring.is_broken(@log, :cable(job.cable)) }

pub fn Game.refusal(self, move: Move) -> Refusal? { refusals.refusal(@log, @today, move) }

// Returns the position of the job's trouble that hasn't ended, if it has one.
pub fn Game.open_trouble(self, job: Job) -> Size? {
  claim if result is some(at) { at < @troubles.size }
  claim every at, trouble in @troubles {
    (result == at) == (trouble.symptom.job == job and trouble.ending is none)
  }

  @troubles.find_last_where(trouble => trouble.symptom.job == job and trouble.ending is none)
}
