// The symptoms of whole random years are audited against a plain model of the basement.
import random
import ../world/calendar { last_day }
import ../world/machines { Machine }
import ./game { Game }
import ./plain_basement { PlainBasement }
import ./random_years { random_move }

fn audit_job(game: Game, model: PlainBasement, job: Job, day: Day) {
  way = game.workarounds.last_where(made => made.job == job and made.day <= day)?.way
  causes = model.causes(job, way, day)
  theirs = game.troubles.filter(trouble => trouble.symptom.job == job)
  is_waiting = theirs.any(trouble => trouble.symptom.day < day < (trouble.ending?.day else 999))
  reported = theirs.filter(trouble => trouble.symptom.day == day)

  if is_waiting { expect not causes.is_empty() }
  if job.is_needed_on(day) and not causes.is_empty() and not is_waiting {
    expect reported.size == 1 and reported[0].symptom.causes.size == causes.size
    expect reported[0].symptom.causes.all(at => causes.has(at))
  } else {
    expect reported.is_empty()
  }
}

test "a random year has just the symptoms that the model expects, with just its causes" {
  set_time_limit(120s)
  var rng = random.new(each(0..40)), game = Game(), model = PlainBasement {}
  while not game.is_over() { _ = game.play(random_move(edit rng)) }
  expect not game.troubles.is_empty()

  for day in 0..=last_day {
    for at, entry in game.log {
      if entry.day != day { continue }
      model.apply(at, entry.move)
      expect Machine.all.all(machine => model.plugs_fit(machine))
    }

    for job in Job.all { audit_job(game, model, job, day) }
  }
}
