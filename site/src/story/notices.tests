import ../rules/logbook { Move }
import ../rules/playing { back_on, off, played, weeks }

fn stale_jobs(moves: [Move]) -> List<Job> {
  pinned(played(moves)).filter(notice => notice.is_stale).map(notice => notice.job)
}

test "no notice ever curls in a basement that's left alone" {
  expect stale_jobs(weeks(each(0..53))).is_empty()
}

test "each silence shows in the week when its job first fails, and no sooner" {
  for (job, week) in [
    (Job.forecast, 1),
    (:menu, 1),
    (:chess, 1),
    (:birthdays, 1),
    (:night_school, 25),
    (:lemon_tree, 44),
  ] {
    cut = [Move.disconnect(:cable(job.cable))]
    expect stale_jobs(cut + weeks(week - 1)).is_empty()
    expect stale_jobs(cut + weeks(week)) == [job]
  }
}

test "a missed notice goes up as soon as its job is mended in time" {
  game = played([off(:temp2)] + weeks(2) + [back_on(:temp2), :wait])
  notice = pinned(game).first_where(other => other.job == :birthdays)
  expect notice?.day == 14 and notice?.is_stale == false
}
