// Favours are taken one at a time.
import ../world/calendar { short_date }
import ./game { Game }
import ./logbook { Move }
import ./playing { off, played, plug_in, stan_helps_bea, unplug, weeks }
import ./workarounds { Workaround, is_free }

fn symptoms_of(game: Game) -> List<Text> {
  game.troubles.map(trouble => "{trouble.symptom.job.name} {short_date(trouble.symptom.day)}")
}

test "a colleague does one job by hand, even once that job's own cable is mended" {
  mend = each(List<Move>(), [plug_in(:ovens)])
  game = played(
    stan_helps_bea() + [:trace(:lemon_tree), unplug(:lemon_tree)] + mend + [Move.visit(:edith)]
  )
  expect game.way_for(:ovens) == :by_hand(:stan) and game.way_for(:lemon_tree) is none
}

test "a cable is lent to one job" {
  game = played([
    :trace(:payslips), :trace(:patterns), unplug(:payslips), :visit(:maureen), unplug(:patterns),
    off(:quill), :visit(:noor),
  ])
  expect game.way_for(:payslips) == :borrow(:menu) and game.way_for(:patterns) is none
  expect symptoms_of(game) == ["patterns Tue 9 Feb"]
}

test "a broken loan stays taken until its job gets another workaround" {
  broken = [
    Move.trace(:payslips), :trace(:patterns), unplug(:payslips), :visit(:maureen), unplug(:menu),
  ]
  noor_asks = [plug_in(:menu), unplug(:patterns), off(:quill), :visit(:noor)]
  expect played(broken + weeks(1) + noor_asks).way_for(:patterns) is none

  replaced = played(broken + [Move.visit(:maureen)] + noor_asks)
  expect replaced.way_for(:payslips) == :borrow(:patterns)
  expect replaced.way_for(:patterns) == :borrow(:menu)
}

test "a lead is never taken" {
  history = [Workaround { day: 20, job: :patterns, way: :lead(:quill) }]
  expect is_free(history, :lead(:quill))
}
