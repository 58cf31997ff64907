import ../rules/logbook { Move }
import ../rules/plain_year { PlainYear }
import ../rules/playing { off, played, weeks }
import ../rules/random_years { random_year }
import ./outcomes { outcome_in_words }

test "tea takes no credit for a way that someone finds alone later that day" {
  // Colin has no way to sound the hooter until he's friends with Wilf, who knows Kit.
  rewiring: List<Move> = [
    :trace(:stocktake), :disconnect(:cable(:stocktake)), :reroute(:guarantees, :squirrel),
    :disconnect(:cable(:magpie_link)), :reroute(:franking, :cuckoo), off(:tock),
    :disconnect(:cable(:hooter)),
  ]
  before = played(rewiring + weeks(2))
  after = played(rewiring + weeks(2) + [Move.visit(:colin)])
  expect news(before, after, :colin) == [
    "Colin knows no other way to manage the factory hooter. You promise to mend it.",
    "You find another way for the stocktake. Colin shares Wilf's terminal.",
  ]
  expect outcome_in_words(after, after.troubles[1])
    == "Colin gave up on you, and found another way on Mon 1 Mar. Colin shares Kit's timer."
}

test "every tea in a random year confesses just the untold silences, and tells just what it did" {
  set_time_limit(120s)
  var game = Game(), model = PlainYear {}
  for move in random_year(each(0..40)) {
    before = copy game
    if game.play(move) and move is :visit(person) {
      expect news(before, game, person) == expected_news(model, person)
    }

    _ = model.play(move)
  }
}

fn expected_news(take model: PlainYear, person: Person) -> List<Text> {
  var lines = List<Text>()
  for job in jobs_of(person) {
    if model.unspoken.any(at => model.troubles[at].symptom.job == job) {
      lines.push("“{confession(job)}”")
    }

    made = model.workarounds.size
    model.talk_over(job)
    if model.workarounds.get(made) is some(new) {
      lines.push("You find another way for {job.title}. {way_in_words(person, new.way)}")
    } else if model.known_cables.has(job.cable) and model.is_down(job) {
      lines.push("{person.title} knows no other way to manage {job.title}. You promise to mend it.")
    } else {
      lines.push("{person.title} counts on {job.title}, {job.schedule.in_words()}.")
    }
  }

  lines
}
