// What follows from the claims on Game, about harm and about busy months.
part of game

// Nobody suffers on a day by which the technician had disconnected nothing.
pub proof fn harm_follows_a_cut(game: Game, trouble: Trouble) {
  require game.troubles.has(trouble)
  claim any entry in game.log {
    entry.move is :disconnect(_) and entry.day <= trouble.symptom.day
  }
}

// Nobody takes on a job by hand in their busy month.
pub proof fn the_busy_are_never_asked(game: Game, at: Size, helper: Person) {
  require at < game.workarounds.size and game.workarounds[at].way == :by_hand(helper)
  claim not helper.is_busy_on(game.workarounds[at].day)
}

// If a job is needed while it rests on a busy helper, somebody goes without.
pub proof fn the_busy_never_help(game: Game, job: Job, day: Day, helper: Person) {
  require game.has_missed_nothing() and day < game.today and job.is_needed_on(day)
  require helper_on(game.log, game.workarounds, job, day) == helper and helper.is_busy_on(day)
  claim was_waited_for_on(game.troubles, job, day)
}

// Help by hand only fails in the helper's month, and the blame then lies on the job's own chain.
pub proof fn a_busy_month_traces_to_a_cut(game: Game, trouble: Trouble, helper: Person) {
  require game.troubles.has(trouble) and trouble.symptom.way == :by_hand(helper)

  spec symptom = trouble.symptom
  spec log = game.log[..symptom.log_size]
  claim helper.is_busy_on(symptom.day) and not symptom.causes.is_empty()
  claim every at in symptom.causes {
    any part in wiring.chain(log, :cable(symptom.job.cable)) {
      wiring.is_standing_cut(log, at, part)
    }
  }
}
