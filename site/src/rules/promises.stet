// What the technician has promised to mend. It isn't stored, but worked out from the year's
// history.
import ../world/jobs { Job }
import ./game { Game }
import ./history { could_run_on, had_tea_on }

// There was a tea after the job had been traced or had failed, and the job couldn't run on that day
// or on any that has passed since.
pub spec fn is_still_owed(game: Game, job: Job) -> Bool {
  any tea in 0..game.today {
    had_tea_on(game.log, job.person, tea)
      and ((any entry in game.log { entry.move == :trace(job.cable) and entry.day < tea })
        or any trouble in game.troubles {
          trouble.symptom.job == job and trouble.symptom.day < tea
        })
      and every day in tea..game.today { not could_run_on(game.log, game.workarounds, job, day) }
  }
}
