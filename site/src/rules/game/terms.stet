// The terms in which claims speak of a Game as it stands. Those for a given day of its past are in
// ../history.stet. None of this is ever run.
part of game

// If the job could run that day, nobody was left waiting for it, and if it was needed and couldn't,
// somebody was.
pub spec fn Game.was_settled(self, job: Job, day: Day) -> Bool {
  if could_run_on(@log, @workarounds, job, day) {
    not was_waited_for_on(@troubles, job, day)
  } else {
    was_waited_for_on(@troubles, job, day) or not job.is_needed_on(day)
  }
}

// This isn't a claim on Game, since it doesn't hold partway through a day.
pub spec fn Game.has_missed_nothing(self) -> Bool {
  every job: Job {
    every day: Day {
      if day < @today and day <= last_day { @was_settled(job, day) }
    }
  }
}

// The job is broken, and its person knows of a way that's free and would work.
spec fn Game.could_work_around(self, job: Job, day: Day) -> Bool {
  not @can_run_as_things_stand(job, day) and choose(@log, @workarounds, job, day) is not none
}

// Every way that they knew of by the time of `earlier`, and that works that day, is taken.
spec fn Game.has_no_way(self, job: Job, earlier: [Workaround], day: Day) -> Bool {
  every way: Way {
    not (would_serve(@log, earlier, job, way, day) and is_free(@workarounds, way))
  }
}

// The technician has traced the job's cable, or else its person has a failure to tell of.
spec fn Game.comes_up_at_tea(self, job: Job) -> Bool {
  knowledge.has_traced(self, job.cable) or any trouble in @troubles { trouble.symptom.job == job }
}

spec fn Game.was_helped_with(self, job: Job, day: Day) -> Bool {
  was_worked_around_on(@workarounds, job, day)
    and every trouble in @troubles { trouble.symptom.job != job or trouble.ending is not none }
}

// Someone is still waiting for the job, and by that day had been for a fortnight.
spec fn Game.is_overdue(self, job: Job, day: Int) -> Bool {
  any trouble in @troubles {
    trouble.symptom.job == job and trouble.ending is none and trouble.symptom.day + 14 <= day
  }
}

// This is yesterday, or else 31 December once that has gone by.
spec fn Game.latest_day_worked(self) -> Day { min(@today - 1, last_day) }

// If any day has been worked since `before`, then whoever is still overdue knew at that time of no
// way that's now free and works.
spec fn Game.leaves_nobody_waiting_needlessly(self, before: Game) -> Bool {
  day = @latest_day_worked()
  every job: Job {
    if before.today <= day and @is_overdue(job, day) { @has_no_way(job, before.workarounds, day) }
  }
}

// The terms from here on are about a game that's partway through a day.

// The day's work has begun, and no move has been made since.
spec fn Game.is_during(self, day: Day) -> Bool {
  day == @today - 1 and day < 7 * weeks_in_year and every entry in @log { entry.day <= day }
}

spec fn Game.has_failed_on(self, job: Job, day: Day) -> Bool {
  any trouble in @troubles { trouble.symptom.job == job and trouble.symptom.day == day }
}

// The job hasn't failed yet that day, and nobody is still waiting for it if tea found a way.
spec fn Game.awaits_turn(self, job: Job, day: Day) -> Bool {
  every trouble in @troubles {
    if trouble.symptom.job == job {
      trouble.symptom.day < day
        and if trouble.ending is none { not was_worked_around_on(@workarounds, job, day) }
    }
  }
}

spec fn Game.keeps_the_past(self, before: Game, day: Day) -> Bool {
  every job: Job {
    every past: Day {
      if past < day and before.was_settled(job, past) { @was_settled(job, past) }
    }
  }
}

spec fn Game.unsettles_only(self, before: Game, job: Job, day: Day) -> Bool {
  @keeps_the_past(before, day) and every other: Job {
    if other != job and before.was_settled(other, day) { @was_settled(other, day) }
  }
}

// No workaround has been forgotten, nobody is overdue who wasn't already, and no job whose own
// chain is whole has gained a workaround.
spec fn Game.is_no_worse_than(self, before: Game, day: Day) -> Bool {
  (every made in before.workarounds { @workarounds.has(made) }) and every job: Job {
    (if @is_overdue(job, day) { before.is_overdue(job, day) })
      and if @has_own_chain(job) and before.way_for(job) is none { @way_for(job) is none }
  }
}

// A job only leaves a favour for another when the first doesn't work, so nobody who has had their
// turn misses one that comes free later that day.
spec fn Game.frees_nothing_that_works(self, before: Game, day: Day) -> Bool {
  every way: Way {
    if way.works(@log, day) and is_free(@workarounds, way) { is_free(before.workarounds, way) }
  }
}
