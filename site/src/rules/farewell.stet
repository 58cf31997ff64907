// How each person feels about the technician when the farewell card goes round.
import ../world/calendar { Day, month_of }
import ../world/jobs { Job, jobs_of }
import ../world/people { Person }
import ./game { Game }
import ./history { could_run_on, was_open_on }
import ./knowledge { has_met, has_visited_after }
import ./promises { first_unkept_promise, is_still_owed }
import ./troubles { Trouble }
import ./wiring

pub type Regard =
  | fond  // They met the technician, and were never let down.
  | thankful(Job)  // They never met, but this job was mended in time.
  | forgiving(Job)  // It was left too long, and the technician made amends.
  | weary(Job, failures: Size)  // It was answered in time, but failed more than once.
  | polite  // Their paths never crossed.
  | unaware(Job)  // It's left broken, and they won't find out until next year.
  | disappointed(Job)  // It's broken, though the technician promised to mend it.
  | hurt(Job)  // They were left to cope alone or are still waiting, and don't sign.

pub fn Regard.was_noticed_in_time(self) -> Bool { self is :fond | :thankful(_) }

// Tea comes before the day's work, so one on the day that they coped is too early.
pub fn awaits_amends(game: Game, trouble: Trouble) -> Bool {
  ending = trouble.ending else return false
  ending.outcome == :coped and not has_visited_after(game, trouble.symptom.job.person, ending.day)
}

fn still_hurts(game: Game, trouble: Trouble) -> Bool {
  trouble.ending is none or awaits_amends(game, trouble)
}

// Help by hand is no use to a job that's next due in its helper's busy month.
fn is_left_broken(game: Game, job: Job) -> Bool {
  not game.can_run(job) or not game.can_run_on(job, job.next_due())
}

fn count_failures(game: Game, job: Job) -> Size {
  game.troubles.count(trouble => trouble.symptom.job == job)
}

// Every complaint and silence counts, heard or not, and whether or not a workaround failed too.
spec fn times_failed(game: Game, job: Job) -> Int {
  game.troubles.count(trouble => trouble.symptom.job == job)
}

// The technician mended it or helped with it, or its helper had time again, within the fortnight.
spec fn was_answered_in_time(trouble: Trouble) -> Bool {
  trouble.ending is some(ending)
    and ending.outcome != :coped
    and ending.day <= trouble.symptom.day + 14
}

// They're still waiting, or they coped alone and the log has no tea with them on a later day.
spec fn was_abandoned(game: Game, trouble: Trouble) -> Bool {
  if trouble.ending is some(ending) {
    ending.outcome == :coped and every entry in game.log {
      if entry.move == :visit(trouble.symptom.job.person) { entry.day <= ending.day }
    }
  }
}

// If the basement stays as it is, something or somebody will do the job when it's next needed.
spec fn will_run_when_next_due(game: Game, job: Job) -> Bool {
  not wiring.is_broken(game.log, :cable(job.cable)) or match game.way_for(job) {
    some(:lead(machine)) => not wiring.is_broken(game.log, :machine(machine))
    some(:borrow(lender)) => not wiring.is_broken(game.log, :cable(lender.cable))
    some(:by_hand(helper)) => helper.busy_month != month_of(job.next_due())
    none => false
  }
}

pub fn regard(game: Game, person: Person) -> Regard {
  // Nobody counts as noticed in time if they waited too long, or are left with something broken.
  claim if result.was_noticed_in_time() {
    (every job in jobs_of(person) { game.can_run(job) }) and every trouble in game.troubles {
      if trouble.symptom.job.person == person { not trouble.was_left_too_long(game.today) }
    }
  }

  // Nor does anyone who's left with a job that couldn't run when it's next due.
  claim if result.was_noticed_in_time() {
    every job in jobs_of(person) { will_run_when_next_due(game, job) }
  }

  // Anyone who was met, never troubled and left with everything working does count.
  claim if has_met(game, person)
      and jobs_of(person).all(job => game.can_run(job) and will_run_when_next_due(game, job))
      and game.troubles.all(trouble => trouble.symptom.job.person != person) {
    result.was_noticed_in_time()
  }

  // Nobody refuses to sign unless a job of their own really failed.
  claim if result is :hurt(job) {
    job.person == person and any trouble in game.troubles { trouble.symptom.job == job }
  }

  // Nobody who coped alone signs without a tea on a later day.
  claim every trouble in game.troubles {
    if trouble.symptom.job.person == person
        and trouble.ending is some(ending)
        and ending.outcome == :coped {
      result is :hurt(_)
        or any entry in game.log { entry.move == :visit(person) and entry.day > ending.day }
    }
  }

  // Nobody is said to find out next year while they're owed a repair that was promised.
  claim if result is :unaware(_) {
    every job in jobs_of(person) { game.can_run(job) or not is_still_owed(game, job) }
  }

  spec is_all_working = every job: Job {
    job.person != person or (game.can_run(job) and will_run_when_next_due(game, job))
  }

  spec was_troubled = any trouble in game.troubles { trouble.symptom.job.person == person }
  spec was_never_let_down = every trouble in game.troubles {
    trouble.symptom.job.person != person or was_answered_in_time(trouble)
  }

  spec none_failed_twice = every job: Job { job.person != person or times_failed(game, job) <= 1 }

  // An answer in time counts even for a stranger, but a stranger who was never troubled doesn't.
  claim result.was_noticed_in_time()
    == (is_all_working
      and was_never_let_down
      and none_failed_twice
      and (was_troubled or has_met(game, person)))

  // Any one trouble that was abandoned keeps someone from signing, and nothing else does.
  claim (result is :hurt(_)) == any trouble in game.troubles {
    trouble.symptom.job.person == person and was_abandoned(game, trouble)
  }

  // What each person says of the year is true.
  claim match result {
    :fond => has_met(game, person)
    :thankful(job) => job.person == person
      and not has_met(game, person)
      and any trouble in game.troubles {
        trouble.symptom.job == job and trouble.ending?.outcome is some(:mended | :resumed(_))
      }
    :forgiving(job) => job.person == person and is_all_working and any trouble in game.troubles {
      trouble.symptom.job == job and not was_answered_in_time(trouble)
    }
    :weary(job, failures) => job.person == person
      and is_all_working
      and was_never_let_down
      and failures == times_failed(game, job)
      and failures >= 2
    :polite => is_all_working and not was_troubled and not has_met(game, person)
    :unaware(job) =>
      job.person == person and not (game.can_run(job) and will_run_when_next_due(game, job))
    :disappointed(job) => first_unkept_promise(game, person) == job
    :hurt(job) => any trouble in game.troubles {
      trouble.symptom.job == job and was_abandoned(game, trouble)
    }
  }

  // The job that's named is the one that failed most often.
  claim if result is :weary(_, failures) {
    every job in jobs_of(person) { times_failed(game, job) <= failures }
  }

  theirs = game.troubles.filter(trouble => trouble.symptom.job.person == person)
  if theirs.last_where(trouble => still_hurts(game, trouble)) is some(sore) {
    // Naming the trouble that hurts saves the prover a long search.
    prove game.troubles.has(sore) and was_abandoned(game, sore)
    return :hurt(sore.symptom.job)
  }

  prove every trouble in game.troubles {
    trouble.symptom.job.person != person or not was_abandoned(game, trouble)
  }

  if first_unkept_promise(game, person) is some(job) { return :disappointed(job) }
  if jobs_of(person).first_where(job => is_left_broken(game, job)) is some(job) {
    return :unaware(job)
  }

  prove every job: Job {
    job.person != person or (jobs_of(person).has(job) and not is_left_broken(game, job))
  }

  if theirs.last_where(trouble => trouble.was_left_too_long(game.today)) is some(late) {
    prove game.troubles.has(late) and not was_answered_in_time(late)
    return :forgiving(late.symptom.job)
  }

  if jobs_of(person).max_by(job => count_failures(game, job)) is some(worst) {
    failures = count_failures(game, worst)
    if failures > 1 { return :weary(worst, failures) }
  }

  if has_met(game, person) { return :fond }
  if theirs.last() is some(mended) { :thankful(mended.symptom.job) } else { :polite }
}

// Whatever the troubles say, nobody counts as noticed in time who needed a job, and then went
// without it for more than a fortnight.
pub proof fn the_noticed_never_went_without(game: Game, job: Job, day: Day) {
  require game.has_missed_nothing() and day < game.today and job.is_needed_on(day)
  require regard(game, job.person).was_noticed_in_time()
  claim any later in day..=day + 14 { could_run_on(game.log, game.workarounds, job, later) }

  prove game.was_settled(job, day)

  if game.troubles.first_where(trouble => trouble.symptom.job == job and was_open_on(trouble, day))
      is some(trouble) {
    prove game.troubles.has(trouble) and was_answered_in_time(trouble)
    if trouble.ending is some(ending) {
      prove day <= ending.day <= day + 14
        and could_run_on(game.log, game.workarounds, job, ending.day)
    }
  }
}

// Nobody counts as noticed in time if one job of theirs failed twice.
pub proof fn the_noticed_were_never_cut_off_twice(game: Game, first: Size, second: Size) {
  require first < second < game.troubles.size
  require game.troubles[first].symptom.job == game.troubles[second].symptom.job
  claim not regard(game, game.troubles[first].symptom.job.person).was_noticed_in_time()
}

pub fn noticed_in_time(game: Game) -> List<Person> {
  claim every person: Person {
    result.has(person) == (regard(game, person) is :fond | :thankful(_))
  }

  claim terminates
  claim never panics

  Person.all.filter(person => regard(game, person).was_noticed_in_time())
}
