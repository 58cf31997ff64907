// The harm that the card must never overlook, worded without its rules.
part of farewell

// Whatever the troubles say, nobody counts as noticed in time who needed a job, and then went
// without it for more than a fortnight.
pub proof fn the_noticed_never_went_without(game: Game, job: Job, day: Day) {
  require game.has_missed_nothing() and day < game.today and job.is_needed_on(day)
  require regard(game, job.person).was_noticed_in_time()
  claim any later in day..=day + 14 { could_run_on(game.log, game.workarounds, job, later) }

  prove game.was_settled(job, day)

  if game.troubles.first_where(trouble => trouble.symptom.job == job and was_open_on(trouble, day))
      is some(trouble) {
    prove game.troubles.has(trouble) and was_answered_in_time(trouble)
    if trouble.ending is some(ending) {
      prove day <= ending.day <= day + 14
        and could_run_on(game.log, game.workarounds, job, ending.day)
    }
  }
}

// Nobody counts as noticed in time if one job of theirs failed twice.
pub proof fn the_noticed_were_never_cut_off_twice(game: Game, first: Size, second: Size) {
  require first < second < game.troubles.size
  require game.troubles[first].symptom.job == game.troubles[second].symptom.job
  claim not regard(game, game.troubles[first].symptom.job.person).was_noticed_in_time()
}
