// What the technician has promised to mend. It's worked out from the year's history.
import ../world/calendar { Day }
import ../world/jobs { Job }
import ../world/people { Person }
import ./game { Game }
import ./history { could_run_on, had_tea_on }
import ./past { coped_on, was_working_on }

// There was a tea that day, and the job had been traced or had failed before it.
spec fn came_up_on(game: Game, job: Job, day: Day) -> Bool {
  was_traced = any entry in game.log { entry.move == :trace(job.cable) and entry.day < day }
  had_failed = any trouble in game.troubles {
    trouble.symptom.job == job and trouble.symptom.day < day
  }

  had_tea_on(game.log, job.person, day) and (was_traced or had_failed)
}

spec fn is_broken_from(game: Game, job: Job, first: Day) -> Bool {
  every day in first..game.today { not could_run_on(game.log, game.workarounds, job, day) }
}

// The job came up at a tea, and couldn't run on that day or on any that has passed since.
pub spec fn is_still_owed(game: Game, job: Job) -> Bool {
  any tea in 0..game.today {
    came_up_on(game, job, tea) and is_broken_from(game, job, tea)
  }
}

// A tea ends in a promise for each job that's known to be broken, and for which it finds no way.
// That holds even if the job ran later that day, because its person coped alone.
pub fn was_promised_on(game: Game, job: Job, day: Day) -> Bool {
  claim result
    == (came_up_on(game, job, day)
      and (not could_run_on(game.log, game.workarounds, job, day) or coped_on(game, job, day)))

  had_tea = game.log.any(entry => entry.move == :visit(job.person) and entry.day == day)
  was_traced = game.log.any(entry => entry.move == :trace(job.cable) and entry.day < day)
  had_failed =
    game.troubles.any(trouble => trouble.symptom.job == job and trouble.symptom.day < day)
  had_tea
    and (was_traced or had_failed)
    and (not was_working_on(game, job, day) or coped_on(game, job, day))
}

// A promise stands until a day passes on which its job can run.
pub fn promise_stands(game: Game, job: Job) -> Bool {
  claim result == is_still_owed(game, job)

  for day in reverse 0..game.today {
    // The search stops at the last day on which the job could run.
    invariant is_broken_from(game, job, day + 1)

    if was_working_on(game, job, day) { return false }
    prove is_broken_from(game, job, day)
    if was_promised_on(game, job, day) { return true }
  }

  false
}

// Returns the first listed of their jobs that's broken while its promise stands.
pub fn first_unkept_promise(game: Game, person: Person) -> Job? {
  claim if result is some(job) {
    job.person == person and not game.can_run(job) and is_still_owed(game, job)
  }

  claim every job: Job {
    if job.person == person and not game.can_run(job) and is_still_owed(game, job) {
      result is some(first) and Int(first) <= Int(job)
    }
  }

  Job.all.first_where(
    job => job.person == person and not game.can_run(job) and promise_stands(game, job)
  )
}
