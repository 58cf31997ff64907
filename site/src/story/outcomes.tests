import ../rules/playing { back_on, off, played, weeks }

fn first_outcome(moves: [Move]) -> Text {
  game = played(moves)
  outcome_in_words(game, game.troubles[0])
}

test "the payslips' outcome is told at each stage" {
  broken = [off(:bertha)] + weeks(4)
  expect first_outcome(broken).starts_with("Maureen will wait until Thu 11 Feb.")
  expect first_outcome(broken + [back_on(:bertha)]).starts_with("It should work now.")
  expect first_outcome(broken + [back_on(:bertha), Move.wait])
    == "You had it working again on Mon 1 Feb."
  expect first_outcome(broken + [Move.visit(:maureen)])
    == "You found another way together, on Mon 1 Feb. Maureen shares Bea's printer."
  expect first_outcome(broken + weeks(2))
    == "Maureen gave up on you, and found another way on Thu 11 Feb. Maureen shares Bea's printer."
}

test "someone who knows no other way does without" {
  expect first_outcome([off(:pigeon)] + weeks(3))
    == "Stan waited until Mon 18 Jan, and is doing without."
}
