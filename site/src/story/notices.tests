import ../rules/logbook { Move }
import ../rules/playing { back_on, finished, off, played, plug_in, unplug, weeks }

fn stale_jobs(moves: [Move]) -> List<Job> {
  pinned(played(moves)).filter(notice => notice.is_stale).map(notice => notice.job)
}

test "no notice ever curls in a basement that's left alone" {
  expect stale_jobs(weeks(each(0..53))).is_empty()
}

test "each silence shows in the week when its job first fails, and no sooner" {
  for (job, week) in [
    (Job.forecast, 1),
    (:menu, 1),
    (:chess, 1),
    (:birthdays, 1),
    (:night_school, 25),
    (:lemon_tree, 44),
  ] {
    cut = [unplug(job.cable)]
    expect stale_jobs(cut + weeks(week - 1)).is_empty()
    expect stale_jobs(cut + weeks(week)) == [job]
  }
}

test "a missed notice goes up as soon as its job is mended in time" {
  game = played([off(:temp2)] + weeks(2) + [back_on(:temp2), :wait])
  notice = pinned(game).first_where(other => other.job == :birthdays)
  expect notice?.day == 14 and notice?.is_stale == false
}

fn last_notice(game: Game, job: Job) -> Notice {
  pinned(game).first_where(notice => notice.job == job) else panic("a quiet job has a notice")
}

test "this year's notice of a yearly job reads as usual exactly when the job never failed" {
  job = each(Job.all.filter(it => it.is_quiet() and it.schedule is :yearly(_, _, _)))
  usual = last_notice(finished([]), job)

  // The cable is traced and unplugged in January, and answered within a month of the job's day.
  answer = each(plug_in(job.cable), Move.visit(job.person), Move.wait)
  cut: List<Move> = [:trace(job.cable), unplug(job.cable)]
  game = finished(cut + weeks(usual.day / 7 - 2 + each(-4..5)) + [answer])
  notice = last_notice(game, job)
  has_failed = game.troubles.any(trouble => trouble.symptom.job == job)
  if notice.day < 0 {
    expect has_failed and notice.is_stale
  } else {
    expect (notice.text == usual.text) == not has_failed
    expect (notice.day == usual.day) == not has_failed and not notice.is_stale
  }
}
