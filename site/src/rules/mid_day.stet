// How a game stands partway through a day. Only the proofs in game.stet use these.
part of game

// The day's work has begun, and no move has been made since.
spec fn Game.is_during(self, day: Day) -> Bool {
  day == @today - 1 and day < 7 * weeks_in_year and every entry in @log { entry.day <= day }
}

// While a day lasts, its history is the game as it stands.
proof fn day_is_current(game: Game, day: Day) {
  require game.is_during(day)
  claim every job: Job {
    could_run_on(game.log, game.workarounds, job, day) == game.can_run_on(job, day)
  }

  claim every job: Job { way_on(game.workarounds, job, day) == game.way_for(job) }

  prove log_on(game.log, day) == game.log
  prove game.workarounds.filter(made => made.day <= day) == game.workarounds
}

spec fn Game.has_failed_on(self, job: Job, day: Day) -> Bool {
  any trouble in @troubles { trouble.symptom.job == job and trouble.symptom.day == day }
}

// The job hasn't failed yet that day, and nobody is still waiting for it if tea found a way.
spec fn Game.awaits_turn(self, job: Job, day: Day) -> Bool {
  every trouble in @troubles {
    if trouble.symptom.job == job {
      trouble.symptom.day < day
        and if trouble.ending is none { not was_worked_around_on(@workarounds, job, day) }
    }
  }
}

spec fn Game.keeps_the_past(self, before: Game, day: Day) -> Bool {
  every job: Job {
    every past: Day {
      if past < day and before.was_settled(job, past) { @was_settled(job, past) }
    }
  }
}

// No workaround has been forgotten, nobody is overdue who wasn't already, and no job whose own
// chain is whole has gained a workaround.
spec fn Game.is_no_worse_than(self, before: Game, day: Day) -> Bool {
  (every made in before.workarounds { @workarounds.has(made) }) and every job: Job {
    (if @is_overdue(job, day) { before.is_overdue(job, day) })
      and if @has_own_chain(job) and before.way_for(job) is none { @way_for(job) is none }
  }
}

// A job only leaves a favour for another when the first doesn't work, so nobody who has had their
// turn misses one that comes free later that day.
spec fn Game.frees_nothing_that_works(self, before: Game, day: Day) -> Bool {
  every way: Way {
    if way.works(@log, day) and is_free(@workarounds, way) { is_free(before.workarounds, way) }
  }
}

// A trouble that has ended still ended as it says, after a way is taken up or handed back.
proof fn endings_stay_earned(game: Game, after: [Workaround], made: Workaround) {
  require game.is_during(made.day) and after == game.workarounds + [made]
  require if made.way is none {
    game.has_own_chain(made.job)
  } else {
    not game.can_run_on(made.job, made.day)
  }

  claim every trouble in game.troubles {
    if trouble.ending is some(ending) { is_earned(ending, trouble.symptom, game.log, after) }
  }

  day_is_current(game, made.day)
  changes_one_job(game.workarounds, after, made)
  prove log_on(game.log, made.day) == game.log
}

spec fn Game.unsettles_only(self, before: Game, job: Job, day: Day) -> Bool {
  @keeps_the_past(before, day) and every other: Job {
    if other != job and before.was_settled(other, day) { @was_settled(other, day) }
  }
}
