// The day's work, in which jobs run or fail, and troubles begin and end.
part of game

// The jobs take their turns in the order of their table.
fn Game.do_work(edit self, day: Day) {
  proved require @is_during(day) and every job: Job { @awaits_turn(job, day) }
  claim (@today, @log) == old (@today, @log) and every job: Job { @was_settled(job, day) }
  claim @keeps_the_past(old self, day) and @is_no_worse_than(old self, day)
  claim every job: Job {
    if @is_overdue(job, day) { @has_no_way(job, old @workarounds, day) }
  }

  for done, job in Job.all {
    invariant every other: Job { Int(other) < done or @awaits_turn(other, day) }
    invariant every other: Job { Int(other) >= done or @was_settled(other, day) }
    invariant @keeps_the_past(old self, day) and @is_no_worse_than(old self, day)
    invariant every other: Job {
      if Int(other) < done and @is_overdue(other, day) { @has_no_way(other, old @workarounds, day) }
    }

    @follow_up(job, day)

    // If they know of no way now, they knew of none before the others had their turns.
    proof knowledge_only_grows(old @workarounds, @workarounds)
    @attempt(job, day)
  }
}

// Someone who is waiting tries again each day, and looks for another way once their patience ends.
fn Game.follow_up(edit self, job: Job, day: Day) {
  proved require @is_during(day) and @awaits_turn(job, day)
  claim @open_trouble(job) is none or not @can_run_as_things_stand(job, day)
  claim @is_no_worse_than(old self, day)
  claim if @open_trouble(job) is some(at) and day >= @troubles[at].symptom.day + 14 {
    not @could_work_around(job, day)
  }

  claim @frees_nothing_that_works(old self, day)
  claim (@today, @log) == old (@today, @log) and @unsettles_only(old self, job, day)
  claim every other: Job {
    if old @awaits_turn(other, day) { @awaits_turn(other, day) }
  }

  at = @open_trouble(job) else return
  if @can_run_as_things_stand(job, day) {
    @end_trouble(at, day, @recovery(job))
  } else if day >= @troubles[at].deadline() and @work_around(job, day) {
    @end_trouble(at, day, :coped)
  }
}

// Says why a job can run again, when nobody has found it a new way.
fn Game.recovery(self, job: Job) -> Outcome {
  if @way_for(job) is some(:by_hand(helper)) and not @has_own_chain(job) {
    :resumed(helper)
  } else {
    :mended
  }
}

// Runs the job if it's needed. Someone who is already waiting doesn't complain a second time.
fn Game.attempt(edit self, job: Job, day: Day) {
  proved require @is_during(day)
  proved require @open_trouble(job) is none or not @can_run_as_things_stand(job, day)
  claim @was_settled(job, day) and @workarounds == old @workarounds
  claim @is_no_worse_than(old self, day)
  claim @unsettles_only(old self, job, day)

  spec is_news = job.is_needed_on(day)
    and not old @can_run_as_things_stand(job, day)
    and old @open_trouble(job) is none
  claim @troubles.size == old @troubles.size + if is_news { 1 } else { 0 }
  claim if is_news {
    @troubles.last() is some(new)
      and (new.symptom.job, new.symptom.day, new.symptom.way) == (job, day, @way_for(job))
  }

  // The claims look back at this day, and the lemma says that they see the game as it stands.
  proof day_is_current(self, day)
  if not job.is_needed_on(day) or @open_trouble(job) is not none { return }
  if symptom_on(@log, day, job, @way_for(job)) is some(symptom) {
    @troubles.push(Trouble { symptom })
  } else {
    @record_run(job, day)
  }
}

// Returns false if the job's person knows of no way that's free and would work.
fn Game.work_around(edit self, job: Job, day: Day) -> Bool {
  proved require @is_during(day)
    and not @has_failed_on(job, day)
    and not @can_run_as_things_stand(job, day)
  proved require had_occasion(job, day, @log, @troubles)
  claim identical(self, Game { ..old self, workarounds: @workarounds })
  claim @unsettles_only(old self, job, day) and @is_no_worse_than(old self, day)
  claim if choose(@log, old @workarounds, job, day) is some(way) {
    result and @workarounds == old @workarounds + [Workaround { day, job, way }]
  } else {
    not result and @workarounds == old @workarounds
  }

  claim if result {
    could_run_on(@log, @workarounds, job, day) and was_worked_around_on(@workarounds, job, day)
  }

  claim every other: Job {
    if other.cable.kind() != job.cable.kind() and old @could_work_around(other, day) {
      @could_work_around(other, day)
    }
  } by {
    choices_remain(@log, old @workarounds, @workarounds, other, day)
  }

  claim @frees_nothing_that_works(old self, day)

  way = choose(@log, @workarounds, job, day) else return false
  made = Workaround { day, job, way }

  // Game's claims need the new workaround to be called for, and to take no other job's favour.
  prove log_on(@log, day) == @log
  prove is_called_for(made, @workarounds, @log)
  prove way is :lead(_) or every other: Job { @way_for(other) != way }
  @workarounds.push(made)

  // No other job or day changes, and any favour that this job leaves wasn't working.
  proof changes_one_job(old @workarounds, @workarounds, made)
  proof endings_stay_earned(old self, @workarounds, made)
  prove every other: Way {
    if other.works(@log, day) and taken_by(old @workarounds, other) is some(holder) {
      holder != job and way_for(@workarounds, holder) == other
    }
  }

  proof day_is_current(self, day)
  true
}

// The run that was missed is made up for, unless its moment has passed.
fn Game.end_trouble(edit self, at: Size, day: Day, outcome: Outcome) {
  require at < @troubles.size
  proved require @is_during(day) and @troubles[at].ending is none
  proved require is_earned(Ending { day, outcome }, @troubles[at].symptom, @log, @workarounds)
  claim @workarounds == old @workarounds
  claim @unsettles_only(old self, old @troubles[at].symptom.job, day)
  claim @is_no_worse_than(old self, day)
  claim every trouble in @troubles {
    trouble.symptom.job != old @troubles[at].symptom.job or trouble.ending is not none
  }

  claim every other: Job {
    if old @awaits_turn(other, day) or (other == old @troubles[at].symptom.job) {
      @awaits_turn(other, day)
    }
  }

  @troubles[at].ending = Ending { day, outcome }
  if day <= @troubles[at].deadline() { @record_run(@troubles[at].symptom.job, day) }
}

fn Game.record_run(edit self, job: Job, day: Day) {
  @last_runs[job] = day
  for part in @chain_in_use(job, day) {
    if part is :cable(cable) { @last_traffic[cable] = day }
  }
}

// Until it's handed back, people use a workaround that works, even once their own cable is mended.
pub fn Game.chain_in_use(self, job: Job, day: Day) -> List<Part> {
  if @way_for(job) is some(way) and way.works(@log, day) {
    return wiring.chain(@log, way.start() else return [])
  }

  wiring.chain(@log, :cable(job.cable))
}
