// Favours are taken one at a time, and handed back over tea.
import ../world/calendar { short_date }
import ./game { Game }
import ./logbook { Move }
import ./playing { off, played, plug_in, stan_helps_bea, unplug, weeks }
import ./workarounds { Way, Workaround, are_friends, is_free }

fn symptoms_of(game: Game) -> List<Text> {
  game.troubles.map(trouble => "{trouble.symptom.job.name} {short_date(trouble.symptom.day)}")
}

test "a colleague does one job by hand, even once that job's own cable is mended" {
  mend = each(List<Move>(), [plug_in(:ovens)])
  game = played(
    stan_helps_bea() + [:trace(:lemon_tree), unplug(:lemon_tree)] + mend + [Move.visit(:edith)]
  )
  expect game.way_for(:ovens) == :by_hand(:stan) and game.way_for(:lemon_tree) is none
}

test "a cable is lent to one job" {
  game = played([
    :trace(:payslips), :trace(:patterns), unplug(:payslips), :visit(:maureen), unplug(:patterns),
    off(:quill), :visit(:noor),
  ])
  expect game.way_for(:payslips) == :borrow(:menu) and game.way_for(:patterns) is none
  expect symptoms_of(game) == ["patterns Tue 9 Feb"]
}

test "a broken loan stays taken until its job gets another workaround" {
  broken = [
    Move.trace(:payslips), :trace(:patterns), unplug(:payslips), :visit(:maureen), unplug(:menu),
  ]
  noor_asks = [plug_in(:menu), unplug(:patterns), off(:quill), :visit(:noor)]
  expect played(broken + weeks(1) + noor_asks).way_for(:patterns) is none

  replaced = played(broken + [Move.visit(:maureen)] + noor_asks)
  expect replaced.way_for(:payslips) == :borrow(:patterns)
  expect replaced.way_for(:patterns) == :borrow(:menu)
}

test "a lead is never taken" {
  history = [Workaround { day: 20, job: :patterns, way: :lead(:quill) }]
  expect is_free(history, :lead(:quill))
}

test "only a tea with its own person hands a favour back, and the friendship stays" {
  asked = stan_helps_bea() + [:trace(:lemon_tree), unplug(:lemon_tree), :visit(:edith)]
  var game = played(asked + [plug_in(:ovens), :visit(:edith)])
  expect game.way_for(:ovens) == :by_hand(:stan) and game.way_for(:lemon_tree) is none

  expect game.play(:visit(:bea))
  expect game.way_for(:ovens) is none and are_friends(game.workarounds, :bea, :stan)
  expect game.last_traffic.get(:ovens) == 46

  expect game.play(:visit(:edith)) and game.way_for(:lemon_tree) == :by_hand(:stan)
}

test "nothing is handed back while anything on the job's own chain is cut" {
  game = played(stan_helps_bea() + [plug_in(:ovens), off(:cuckoo), :visit(:bea)])
  expect game.way_for(:ovens) == :by_hand(:stan)
}

test "someone who's overdue takes a favour on the day that it's handed back" {
  noor_waits = [
    Move.trace(:payslips), unplug(:payslips), :visit(:maureen), unplug(:patterns), off(:quill),
  ]
  game = played(noor_waits + weeks(5) + [plug_in(:payslips), :visit(:maureen)])
  expect game.workarounds[1..] == [
    Workaround { day: 56, job: :payslips, way: none },
    Workaround { day: 56, job: :patterns, way: Way.borrow(:menu) },
  ]
}

test "a trouble that's open when its workaround is handed back counts as mended" {
  twice = [unplug(:labels), :wait, :visit(:dev), off(:bertha), :wait]
  game = played(twice + [plug_in(:labels), :visit(:dev)])
  expect game.way_for(:labels) is none
  expect game.troubles.filter_map(trouble => trouble.ending?.outcome) == [:helped, :mended]
}
