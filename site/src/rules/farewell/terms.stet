// The terms in which the card's claims are written. None of this is ever run. Some of it repeats
// the code in farewell.stet on purpose, so that one slip can't change both.
part of farewell

// An answer in time counts even for a stranger, but a stranger who was never troubled doesn't.
spec fn counts_as_noticed(game: Game, person: Person) -> Bool {
  is_left_all_working(game, person)
    and was_never_let_down(game, person)
    and has_no_job_failing_more_than(game, person, 1)
    and (was_troubled(game, person) or has_met(game, person))
}

// Any one trouble that was abandoned keeps someone from signing, and nothing else does.
spec fn has_cause_not_to_sign(game: Game, person: Person) -> Bool {
  any trouble in game.troubles {
    trouble.symptom.job.person == person and was_abandoned(game, trouble)
  }
}

// What the person says of the year is true, and any job that they name is their own.
spec fn is_true_of(game: Game, person: Person, felt: Regard) -> Bool {
  match felt {
    :fond => has_met(game, person)
    :thankful(job) => job.person == person
      and not has_met(game, person)
      and any trouble in game.troubles {
        trouble.symptom.job == job and trouble.ending?.outcome is some(:mended | :resumed(_))
      }
    :forgiving(job) => job.person == person
      and is_left_all_working(game, person)
      and any trouble in game.troubles {
        trouble.symptom.job == job and not was_answered_in_time(trouble)
      }
    :weary(job, failures) => job.person == person
      and is_left_all_working(game, person)
      and was_never_let_down(game, person)
      and failures == times_failed(game, job)
      and failures >= 2
      and has_no_job_failing_more_than(game, person, failures)
    :polite => is_left_all_working(game, person)
      and not was_troubled(game, person)
      and not has_met(game, person)
    :unaware(job) =>
      job.person == person and not is_left_working(game, job) and is_owed_no_repair(game, person)
    :disappointed(job) => first_unkept_promise(game, person) == job
    :hurt(job) => job.person == person and any trouble in game.troubles {
      trouble.symptom.job == job and was_abandoned(game, trouble)
    }
  }
}

spec fn is_left_all_working(game: Game, person: Person) -> Bool {
  every job: Job { job.person != person or is_left_working(game, job) }
}

spec fn is_left_working(game: Game, job: Job) -> Bool {
  game.can_run(job) and will_run_when_next_due(game, job)
}

spec fn is_owed_no_repair(game: Game, person: Person) -> Bool {
  every job in jobs_of(person) { game.can_run(job) or not is_still_owed(game, job) }
}

spec fn was_troubled(game: Game, person: Person) -> Bool {
  any trouble in game.troubles { trouble.symptom.job.person == person }
}

spec fn was_never_let_down(game: Game, person: Person) -> Bool {
  every trouble in game.troubles {
    trouble.symptom.job.person != person or was_answered_in_time(trouble)
  }
}

spec fn has_no_job_failing_more_than(game: Game, person: Person, times: Int) -> Bool {
  every job: Job { job.person != person or times_failed(game, job) <= times }
}

// If the basement stays as it is, something or somebody will do the job when it's next needed.
spec fn will_run_when_next_due(game: Game, job: Job) -> Bool {
  not wiring.is_broken(game.log, :cable(job.cable)) or match game.way_for(job) {
    some(:lead(machine)) => not wiring.is_broken(game.log, :machine(machine))
    some(:borrow(lender)) => not wiring.is_broken(game.log, :cable(lender.cable))
    some(:by_hand(helper)) => helper.busy_month != month_of(job.next_due())
    none => false
  }
}

// Every complaint and silence counts, heard or not, and whether or not a workaround failed too.
spec fn times_failed(game: Game, job: Job) -> Int {
  game.troubles.count(trouble => trouble.symptom.job == job)
}

// The technician mended it or helped with it, or its helper had time again, within the fortnight.
spec fn was_answered_in_time(trouble: Trouble) -> Bool {
  trouble.ending is some(ending)
    and ending.outcome != :coped
    and ending.day <= trouble.symptom.day + 14
}

// They're still waiting, or they coped alone and the log has no tea with them on a later day.
spec fn was_abandoned(game: Game, trouble: Trouble) -> Bool {
  if trouble.ending is some(ending) {
    ending.outcome == :coped and every entry in game.log {
      if entry.move == :visit(trouble.symptom.job.person) { entry.day <= ending.day }
    }
  }
}
