// How a trouble stands, or how it ended, in words.
import ../rules/farewell { awaits_amends }
import ../rules/game { Game }
import ../rules/past { way_found_on }
import ../rules/troubles { Trouble }
import ../world/calendar { month_of, short_date }
import ./ways { way_in_words }

pub fn outcome_in_words(game: Game, trouble: Trouble) -> Text {
  require game.troubles.has(trouble)
  claim never panics

  report = ending_in_words(game, trouble)
  some(:by_hand(helper)) = trouble.symptom.way else return report
  "{helper.title} was busy in {month_of(trouble.symptom.day).title}. {report}"
}

fn ending_in_words(game: Game, trouble: Trouble) -> Text {
  require game.troubles.has(trouble)

  job = trouble.symptom.job
  ending = trouble.ending else return wait_in_words(game, trouble)
  date = short_date(ending.day)
  opening = match ending.outcome {
    :mended => return "You had it working again on {date}."
    :resumed(helper) => return "{helper.title} had time again on {date}."
    :helped => "You found another way together, on {date}."
    :coped => "{job.person.title} gave up on you, and found another way on {date}."
  }

  way = way_found_on(game, job, ending.day)
    else panic("a trouble that's helped or coped with ends with a workaround")
  var report = "{opening} {way_in_words(job.person, way)}"
  if suggests_tea(game, trouble) { report.add(" A cup of tea might make amends.") }

  report
}

pub fn suggests_tea(game: Game, trouble: Trouble) -> Bool {
  awaits_amends(game, trouble) and not game.is_over()
}

fn wait_in_words(game: Game, trouble: Trouble) -> Text {
  (name, deadline) = (trouble.symptom.job.person.title, short_date(trouble.deadline()))
  if game.is_over() { return "It was never put right." }
  if game.can_run(trouble.symptom.job) {
    return "It should work now. {name} will try it this week."
  }

  if trouble.was_left_too_long(game.today) {
    return "{name} waited until {deadline}, and is doing without."
  }

  "{name} will wait until {deadline}. Mend it, or go up for tea and look for another way."
}
