// Whatever the card says that the technician did has to be in the log.
import ../rules/game { replay }
import ../rules/logbook { Move }
import ../rules/playing { finished, off, played, plug_in, unplug, weeks }
import ../rules/random_years { random_year }
import ../world/cables { Cable }

type Answer = tea | mend | late_mend | nothing

// The job's cable is unplugged once, and its first two failures get these answers.
fn year_of_one_cut(job: Job, answers: [Answer]) -> Game {
  var game = played([unplug(job.cable)]), answered = 0
  while game.play(:wait) {
    if game.open_trouble(job) is none or answered == answers.size { continue }
    moves: List<Move> = match answers[answered] {
      :tea => [:visit(job.person)]
      :mend => [plug_in(job.cable)]
      :late_mend => weeks(3) + [plug_in(job.cable)]
      :nothing => weeks(3)
    }

    for move in moves { _ = game.play(move) }
    answered += 1
  }

  game
}

fn some_year() -> Game {
  if each(false, true) { return replay(random_year(each(0..100))) }
  year_of_one_cut(each(Job.all), [each(Answer.all), each(Answer.all)])
}

fn says_any(words: Str, phrases: [Str]) -> Bool { phrases.any(phrase => words.contains(phrase)) }

fn cuts_told_of(words: Str) -> Int {
  if not says_any(words, ["plug", "pulled", "switched", "cut ", "disconnect"]) { return 0 }
  if says_any(words, ["again", "Every time", "twice", "more than once"]) { 2 } else { 1 }
}

test "nobody writes of more cuts than their troubles trace to" {
  set_time_limit(120s)
  game = some_year()
  for person in Person.all {
    words = signature(game, person) else continue
    theirs = game.troubles.filter(trouble => trouble.symptom.job.person == person)
    expect cuts_told_of(words) <= Set.of(theirs.flat_map(trouble => trouble.symptom.causes)).size
  }
}

test "nobody writes that you came up to them unless you did, after a job of theirs failed" {
  set_time_limit(120s)
  game = some_year()
  for person in Person.all {
    words = signature(game, person) else continue
    if not says_any(words, ["coming", "you came", "turned up", "visited", " tea"]) { continue }
    expect game.troubles.any(trouble => {
      job = trouble.symptom.job
      later = game.log[trouble.symptom.log_size..].map(entry => entry.move)
      job.person == person and (later.has(:visit(person)) or later.has(:trace(job.cable)))
    })
  }
}

test "a late mend is only said to be a visit if you went up after the job failed" {
  (person, cable, came_up, stayed_down) = each(
    (Person.stan, Cable.forecast, "I thought nobody was coming", "I'd given up hope"),
    (Person.colin, Cable.hooter, "Took your time, but you turned up.", "Took its time"),
  )
  late_mend = [unplug(cable), off(:tock)] + weeks(3) + [plug_in(cable)]
  tea = [Move.visit(person)]
  expect signature(finished(late_mend + tea), person)?.starts_with(came_up) == true
  expect signature(finished(tea + late_mend), person)?.starts_with(stayed_down) == true
}
