import ./game { replay }
import ./plain_year { PlainYear }
import ./random_years { random_year }

test "once a random year is over, each of its teas is still seen as the model saw it end" {
  set_time_limit(120s)
  moves = random_year(each(0..100))
  game = replay(moves)
  var model = PlainYear {}
  for move in moves {
    if model.allows(move) and move is :visit(person) {
      var after_tea = copy model
      after_tea.have_tea(person)
      expect workarounds_after_tea(game, model.today) == after_tea.workarounds

      made = after_tea.workarounds[model.workarounds.size..]
      for job in Job.all {
        change = made.first_where(other => other.job == job)
        expect way_found_at_tea(game, job, model.today) == change?.way
        expect was_handed_back_on(game, job, model.today)
          == (change is not none and change?.way is none)
      }
    }

    _ = model.play(move)
  }
}
