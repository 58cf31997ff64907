// Facts that the proofs in this folder call on. They're no rules of the game.
part of game

// While a day lasts, its history is the game as it stands.
proof fn day_is_current(game: Game, day: Day) {
  require game.is_during(day)
  claim every job: Job {
    could_run_on(game.log, game.workarounds, job, day) == game.can_run_as_things_stand(job, day)
  }

  claim every job: Job { way_on(game.workarounds, job, day) == game.way_for(job) }

  prove log_on(game.log, day) == game.log
  prove game.workarounds.filter(made => made.day <= day) == game.workarounds
}

// A new workaround, or a hand-back, changes nothing for another job or an earlier day.
proof fn changes_one_job(before: [Workaround], after: [Workaround], made: Workaround) {
  require after == before + [made]
  claim every job: Job {
    way_for(after, job) == if job == made.job { made.way } else { way_for(before, job) }
  }

  claim every job: Job {
    every day: Day {
      if job != made.job or day < made.day { way_on(after, job, day) == way_on(before, job, day) }
    }
  }

  claim every job: Job {
    every day: Day {
      was_worked_around_on(after, job, day)
        == (was_worked_around_on(before, job, day)
          or (job == made.job and day == made.day and made.way is not none))
    }
  }
}

// A trouble that has ended still ended as it says, after a way is taken up or handed back.
proof fn endings_stay_earned(game: Game, after: [Workaround], made: Workaround) {
  require game.is_during(made.day) and after == game.workarounds + [made]
  require if made.way is none {
    game.has_own_chain(made.job)
  } else {
    not game.can_run_as_things_stand(made.job, made.day)
  }

  claim every trouble in game.troubles {
    if trouble.ending is some(ending) { is_earned(ending, trouble.symptom, game.log, after) }
  }

  day_is_current(game, made.day)
  changes_one_job(game.workarounds, after, made)
  prove log_on(game.log, made.day) == game.log
}
