// Questions about an earlier day of the year, answered with that day's basement and workarounds.
// The claims have their own terms for some of these in history.stet, which repeats them on purpose.
import ../world/calendar { Day }
import ../world/jobs { Job }
import ../world/people { Person }
import ./game { Game }
import ./history { could_run_on, was_worked_around_on }
import ./logbook { Entry }
import ./symptoms { can_run }
import ./troubles { Ending }
import ./wiring
import ./workarounds { Way, Workaround, taken_by, way_for }

// Moves are made first thing in the morning, so this is the log as it stood all that day.
fn log_through(game: Game, day: Day) -> List<Entry> { game.log.filter(entry => entry.day <= day) }

// These are the workarounds as they stood at the end of that day.
fn workarounds_through(game: Game, day: Day) -> List<Workaround> {
  game.workarounds.filter(made => made.day <= day)
}

// A workaround only changes over tea or when someone copes, and tea comes first. So these are the
// workarounds at the end of that day, without the ones that were found by coping that day.
pub fn workarounds_after_tea(game: Game, day: Day) -> List<Workaround> {
  workarounds_through(game, day).filter(made => made.day < day or not coped_on(game, made.job, day))
}

pub fn count_retired_on(game: Game, day: Day) -> Int {
  wiring.count_retired(log_through(game, day))
}

// Returns the job that this person was doing by hand at the end of that day.
pub fn job_held_on(game: Game, helper: Person, day: Day) -> Job? {
  taken_by(workarounds_through(game, day), :by_hand(helper))
}

pub fn was_working_on(game: Game, job: Job, day: Day) -> Bool {
  claim result == could_run_on(game.log, game.workarounds, job, day)

  can_run(log_through(game, day), job, way_for(workarounds_through(game, day), job), day)
}

// Returns the way that the job took up that day, over tea or by coping. A hand-back isn't one.
pub fn way_found_on(game: Game, job: Job, day: Day) -> Way? {
  claim (result is not none) == was_worked_around_on(game.workarounds, job, day)

  game.workarounds.first_where(
    made => made.job == job and made.day == day and made.way is not none
  )?.way
}

// Someone who had no way at tea may hear of one from a new friend, and cope alone that same day.
pub fn way_found_at_tea(game: Game, job: Job, day: Day) -> Way? {
  if coped_on(game, job, day) { none } else { way_found_on(game, job, day) }
}

pub fn was_handed_back_on(game: Game, job: Job, day: Day) -> Bool {
  game.workarounds.has(Workaround { day, job, way: none })
}

// The job's person gave up waiting that day, and found a way alone.
pub fn coped_on(game: Game, job: Job, day: Day) -> Bool {
  alone = Ending { day, outcome: :coped }
  game.troubles.any(trouble => trouble.symptom.job == job and trouble.ending == alone)
}

// The job had a trouble that was left too long, and at some time after that failure the technician
// had tea with its person or traced its cable.
pub fn went_up_about_late_job(game: Game, job: Job) -> Bool {
  game.troubles.any(trouble => {
    since = game.log[trouble.symptom.log_size..]
    trouble.symptom.job == job
      and trouble.was_left_too_long(game.today)
      and since.any(entry => entry.move == :visit(job.person) or entry.move == :trace(job.cable))
  })
}
