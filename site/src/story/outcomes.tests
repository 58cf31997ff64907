import ../rules/logbook { Move }
import ../rules/playing { back_on, finished, off, played, stan_helps_bea, unplug, until, weeks }

fn first_outcome(moves: [Move]) -> Text {
  game = played(moves)
  outcome_in_words(game, game.troubles[0])
}

test "the payslips' outcome is told at each stage" {
  broken = [off(:bertha)] + weeks(4)
  expect first_outcome(broken).starts_with("Maureen will wait until Thu 11 Feb.")
  expect first_outcome(broken + [back_on(:bertha)]).starts_with("It should work now.")
  expect first_outcome(broken + [back_on(:bertha), Move.wait])
    == "You had it working again on Mon 1 Feb."
  expect first_outcome(broken + [Move.visit(:maureen)])
    == "You found another way together, on Mon 1 Feb. Maureen shares Bea's printer."
  expect first_outcome(broken + weeks(2))
    == "Maureen gave up on you, and found another way on Thu 11 Feb. Maureen shares Bea's printer. A cup of tea might make amends."
}

test "a cup of tea is suggested until they've had one, or the year is over" {
  coped = [off(:bertha)] + weeks(6)
  expect first_outcome(coped + [Move.visit(:bea)] + weeks(44)).ends_with("might make amends.")
  expect first_outcome(coped + each([Move.visit(:maureen)], weeks(46)))
    == "Maureen gave up on you, and found another way on Thu 11 Feb. Maureen shares Bea's printer."
}

test "someone who knows no other way does without" {
  expect first_outcome([off(:pigeon)] + weeks(3))
    == "Stan waited until Mon 18 Jan, and is doing without."
}

test "on the morning of the fortnight's last day, someone is still waiting" {
  expect first_outcome([off(:pigeon)] + weeks(2)).starts_with("Stan will wait until Mon 18 Jan.")
}

test "each of a job's troubles is told with its own workaround" {
  game = played([off(:dot)] + weeks(3) + [off(:bertha), :wait, :visit(:dev)])
  his = game.troubles.filter(trouble => trouble.symptom.job == :labels)
  expect his.map(trouble => outcome_in_words(game, trouble)) == [
    "Dev gave up on you, and found another way on Mon 18 Jan. Dev has run a lead down the stairs to BERTHA.",
    "You found another way together, on Mon 1 Feb. Dev has run a lead down the stairs to CAXTON.",
  ]
}

test "a trouble that outlasts the year was never put right" {
  game = finished([off(:pigeon)])
  expect outcome_in_words(game, game.troubles[0]) == "It was never put right."
}

test "a failure in a busy month says who was busy, however it ends" {
  (later, report) = each(
    (
      weeks(0),
      "Bea will wait until Mon 15 Nov. Mend it, or go up for tea and look for another way.",
    ),
    (
      [Move.visit(:bea)] + weeks(1),
      "You found another way together, on Mon 8 Nov. Bea shares Miss Marlow's timer.",
    ),
    ([unplug(:lemon_tree)] + weeks(4), "Stan had time again on Wed 1 Dec."),
  )
  game = played(until(stan_helps_bea(), "8 Nov") + later)
  expect outcome_in_words(game, game.troubles[1]) == "Stan was busy in November. {report}"
}
