// What a tea changes: workarounds are handed back, and new ones are found together.
part of game

fn Game.have_tea(edit self, person: Person, day: Day) {
  proved require @is_during(day) and had_tea_on(@log, person, day)
  proved require every job: Job { @awaits_turn(job, day) }
  claim (@today, @log) == old (@today, @log) and every job: Job { @awaits_turn(job, day) }
  claim @keeps_the_past(old self, day) and @is_no_worse_than(old self, day)
  claim every job: Job {
    if job.person == person and @has_own_chain(job) { @way_for(job) is none }
  }

  claim every job: Job {
    if job.person == person and old @comes_up_at_tea(job) and old @could_work_around(job, day) {
      was_worked_around_on(@workarounds, job, day)
    }
  }

  @hand_back(person, day)

  // This tea is in the log, so any silence of theirs has been heard, and its cable is known.
  prove every job: Job {
    if job.person == person and old @comes_up_at_tea(job) {
      jobs_of(person).has(job) and knowledge.knows_far_end(self, job.cable)
    }
  }

  @look_for_ways(person, day)
}

// Over tea, each job of theirs whose own chain is whole drops its workaround.
fn Game.hand_back(edit self, person: Person, day: Day) {
  proved require @is_during(day) and had_tea_on(@log, person, day)
  proved require every job: Job { @awaits_turn(job, day) }
  claim (@today, @log, @troubles) == old (@today, @log, @troubles)
  claim every job: Job { @awaits_turn(job, day) }
  claim @keeps_the_past(old self, day) and @is_no_worse_than(old self, day)
  claim every job: Job {
    @way_for(job)
      == if job.person == person and @has_own_chain(job) { none } else { old @way_for(job) }
  }

  claim every job: Job {
    if old @could_work_around(job, day) { @could_work_around(job, day) }
  } by {
    choices_remain(@log, old @workarounds, @workarounds, job, day)
  }

  for done, job in Job.all {
    invariant every other: Job {
      @way_for(other)
        == if Int(other) < done and other.person == person and @has_own_chain(other) {
          none
        } else {
          old @way_for(other)
        }
    }

    if job.person == person and @has_own_chain(job) and @way_for(job) is not none {
      @drop_way(job, day)
    }
  }
}

fn Game.drop_way(edit self, job: Job, day: Day) {
  proved require @is_during(day) and had_tea_on(@log, job.person, day)
  proved require @has_own_chain(job) and @way_for(job) is not none
  proved require every other: Job { @awaits_turn(other, day) }
  claim (@today, @log, @troubles) == old (@today, @log, @troubles)
  claim every other: Job { @awaits_turn(other, day) }
  claim @keeps_the_past(old self, day) and @is_no_worse_than(old self, day)
  claim every other: Job {
    @way_for(other) == if other == job { none } else { old @way_for(other) }
  }

  // The lemmas show that a hand-back changes no other job, no earlier day and no trouble's ending.
  proof day_is_current(self, day)
  made = Workaround { day, job, way: none }
  @workarounds.push(made)
  proof changes_one_job(old @workarounds, @workarounds, made)
  proof endings_stay_earned(old self, @workarounds, made)
}

// Over tea, people own up to their troubles, and the technician owns up to any cut that's known to
// be theirs. Then the two look for a workaround together.
fn Game.look_for_ways(edit self, person: Person, day: Day) {
  proved require @is_during(day) and had_tea_on(@log, person, day)
  proved require every job: Job { @awaits_turn(job, day) }
  claim (@today, @log) == old (@today, @log) and every job: Job { @awaits_turn(job, day) }
  claim @keeps_the_past(old self, day)
  claim @is_no_worse_than(old self, day)

  // Each job of theirs that's known to be broken gets a workaround, if they know of one.
  claim every job in jobs_of(person) {
    if knowledge.knows_far_end(old self, job.cable) and old @could_work_around(job, day) {
      @was_helped_with(job, day)
    }
  }

  // They never leave the table knowing of a way for such a job, however they came to hear of it.
  claim every job in jobs_of(person) {
    not (knowledge.knows_far_end(self, job.cable) and @could_work_around(job, day))
  }

  // No other job gets a workaround, since that would give away whose a cable is.
  claim every made in @workarounds {
    (old @workarounds).has(made)
      or (made.job.person == person and knowledge.knows_far_end(old self, made.job.cable))
  }

  // A friend who's made over one job may open a way for a job that had none.
  var unsolved = jobs_of(person)
  while unsolved.find_where(job => @can_help_with(job, day)) is some(at) {
    invariant (@today, @log) == old (@today, @log)
    invariant every cable: Cable {
      knowledge.knows_far_end(self, cable) == knowledge.knows_far_end(old self, cable)
    }

    invariant every other in jobs_of(person) {
      if knowledge.knows_far_end(old self, other.cable) and old @could_work_around(other, day) {
        @was_helped_with(other, day) or @could_work_around(other, day)
      }
    }

    invariant every job in unsolved { job.person == person }
    invariant every job in jobs_of(person) {
      unsolved.has(job) or @can_run_as_things_stand(job, day)
    }

    @talk_over(unsolved.remove(at), day)
  }
}

fn Game.can_help_with(self, job: Job, day: Day) -> Bool {
  knowledge.knows_far_end(self, job.cable)
    and not @can_run_as_things_stand(job, day)
    and choose(@log, @workarounds, job, day) is not none
}

fn Game.talk_over(edit self, job: Job, day: Day) {
  proved require @is_during(day)
    and had_tea_on(@log, job.person, day)
    and @could_work_around(job, day)
  proved require every other: Job { @awaits_turn(other, day) }
  claim (@today, @log) == old (@today, @log) and every other: Job { @awaits_turn(other, day) }
  claim @keeps_the_past(old self, day)
  claim every cable: Cable {
    knowledge.knows_far_end(self, cable) == knowledge.knows_far_end(old self, cable)
  }

  claim @was_helped_with(job, day)
  claim @is_no_worse_than(old self, day)
  claim every other: Job {
    @can_run_as_things_stand(other, day)
      == (other == job or old @can_run_as_things_stand(other, day))
  }

  claim every made in @workarounds { (old @workarounds).has(made) or made.job == job }
  claim every other: Job {
    if other != job and other.person == job.person and old @could_work_around(other, day) {
      @could_work_around(other, day)
    }
  }

  claim every other: Job {
    if old @was_helped_with(other, day) { @was_helped_with(other, day) }
  }

  // Their other jobs are of other kinds, so this one can't take a way that they need.
  proof kinds_differ(job)
  if @work_around(job, day) and @open_trouble(job) is some(at) { @end_trouble(at, day, :helped) }
}
