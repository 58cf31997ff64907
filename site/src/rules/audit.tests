// Random years are played in both the game and a plain model, which takes nothing from the game.
import ../world/cables { Cable }
import ../world/jobs { Job }
import ../world/machines { Machine }
import ../world/people { Person }
import ./farewell { noticed_in_time, regard }
import ./foresight { Foresight, foresee }
import ./game { Game }
import ./knowledge
import ./logbook { Part }
import ./plain_year { PlainYear, is_due }
import ./promises { promise_stands }
import ./quota { quota_result }
import ./random_years { random_year }
import ./refusals { Refusal }
import ./workarounds { knows_person }

const years = 100

fn expect_same_history(game: Game, model: PlainYear) {
  expect game.today == model.today and game.log == model.log
  expect game.workarounds == model.workarounds
  expect game.troubles == model.troubles
  expect game.last_runs == model.last_runs and game.last_traffic == model.last_traffic
}

fn expect_same_knowledge(game: Game, model: PlainYear) {
  for at, trouble in game.troubles {
    expect knowledge.has_heard(game, trouble.symptom) == not model.unspoken.has(at)
  }

  expect Set.of(Cable.all.filter(cable => knowledge.knows_far_end(game, cable)))
    == model.known_cables
  for job in Job.all {
    is_known = model.known_cables.has(job.cable)
    expect knowledge.knows_job(game, job) == (is_known or model.told_jobs.has(job))
    expect knowledge.is_known_broken(game, job) == (is_known and model.is_down(job))
  }
}

fn expect_same_card(game: Game, model: PlainYear) {
  expect Set.of(Job.all.filter(job => promise_stands(game, job))) == model.promised
  for person in Person.all { expect regard(game, person) == model.regard(person) }
  expect noticed_in_time(game)
    == Person.all.filter(person => model.regard(person) is :fond | :thankful(_))
  expect quota_result(game) == model.verdict()
}

test "after every move of a random year, the game agrees with the model" {
  set_time_limit(120s)
  var game = Game(), model = PlainYear {}
  for move in random_year(each(0..years)) {
    is_allowed = model.play(move)
    expect game.play(move) == is_allowed
    expect_same_history(game, model)
    if not is_allowed { continue }
    expect_same_knowledge(game, model)
    expect_same_card(game, model)
  }

  for person in Person.all {
    expect Person.all.filter(other => knows_person(game.workarounds, person, other))
      == Person.all.filter(other => model.would_ask(person, other))
  }
}

test "those years reach every refusal, ending, regard and verdict, and a hand-back" {
  set_time_limit(120s)
  var refusals = Set<Refusal>(), games = List<Game>()
  for seed in 0..years {
    var game = Game()
    for move in random_year(seed) {
      if game.refusal(move) is some(refusal) { refusals.add(refusal) } else { _ = game.play(move) }
    }

    games.push(game)
  }

  expect refusals == Set.of(Refusal.all)
  expect Set.of(games.map(quota_result)).size == 3

  // Mending, helping and resuming can be in time or late, and coping is always late.
  endings = games
    .flat_map(game => game.troubles)
    .filter_map(trouble => (try trouble.ending?.outcome, trouble.was_left_too_long(364)))
  expect Set.of(endings.filter(ending => ending.0 is not :resumed(_))).size == 5
  for is_late in [false, true] {
    expect endings.any(ending => ending.0 is :resumed(_) and ending.1 == is_late)
  }

  expect games.any(game => game.workarounds.any(made => made.way is none))

  regards = games.flat_map(game => Person.all.map(person => regard(game, person)))
  expect regards.has(:fond) and regards.has(:polite)
  expect regards.any(felt => felt is :thankful(_)) and regards.any(felt => felt is :forgiving(_))
  expect regards.any(felt => felt is :unaware(_)) and regards.any(felt => felt is :hurt(_))
  expect regards.any(felt => felt is :disappointed(_))
  expect regards.any(felt => felt is :weary(_, _))

  // Somebody finds out next year about a job that can run as this one ends.
  expect games.any(
    game => Person.all.any(person => regard(game, person) is :unaware(job) and game.can_run(job))
  )
}

test "after every move of a random year, each cut is foreseen as the model foresees it" {
  set_time_limit(120s)
  parts = Machine.all.map(it => Part.machine(it)) + Cable.all.map(it => Part.cable(it))
  var sights = Set<Foresight>()
  for seed in 0..20 {
    var game = Game(), model = PlainYear {}
    for move in random_year(seed) {
      _ = model.play(move)
      if not game.play(move) { continue }
      for part in parts {
        foreseen = foresee(game, part)
        expect foreseen == model.foresee(part)
        if foreseen is some(sight) { sights.add(sight) }
      }
    }
  }

  expect sights.any(sight => sight.is_harmless()) and sights.any(sight => sight.stopped.size > 1)
  expect sights.any(sight => sight.doubtful.size > 0)
  expect sights.any(sight => sight.untraced.size > 1)
}

test "on every day of the year, the jobs that are due are those of a calendar counted by hand" {
  for day in 0..=361 {
    expect Job.all.filter(job => job.is_needed_on(day)) == Job.all.filter(job => is_due(job, day))
  }
}
