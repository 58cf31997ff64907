// Favours are taken one at a time, handed back over tea, and put off in a busy month.
import ../world/calendar { short_date }
import ../world/people { Person }
import ./farewell { regard }
import ./logbook { Move }
import ./playing {
  finished, off, played, plug_in, stan_helps_bea, symptoms_of, unplug, until, weeks,
}
import ./workarounds { Way, Workaround, are_friends, is_free }

test "a colleague does one job by hand, even once that job's own cable is mended" {
  mend = each(List<Move>(), [plug_in(:ovens)])
  game = played(
    stan_helps_bea() + [:trace(:lemon_tree), unplug(:lemon_tree)] + mend + [Move.visit(:edith)]
  )
  expect game.way_for(:ovens) == :by_hand(:stan) and game.way_for(:lemon_tree) is none
}

test "a cable is lent to one job" {
  game = played([
    :trace(:payslips), :trace(:patterns), unplug(:payslips), :visit(:maureen), unplug(:patterns),
    off(:quill), :visit(:noor),
  ])
  expect game.way_for(:payslips) == :borrow(:menu) and game.way_for(:patterns) is none
  expect symptoms_of(game) == ["patterns Tue 9 Feb"]
}

test "a broken loan stays taken until its job gets another workaround" {
  broken = [
    Move.trace(:payslips), :trace(:patterns), unplug(:payslips), :visit(:maureen), unplug(:menu),
  ]
  noor_asks = [plug_in(:menu), unplug(:patterns), off(:quill), :visit(:noor)]
  expect played(broken + weeks(1) + noor_asks).way_for(:patterns) is none

  replaced = played(broken + [Move.visit(:maureen)] + noor_asks)
  expect replaced.way_for(:payslips) == :borrow(:patterns)
  expect replaced.way_for(:patterns) == :borrow(:menu)
}

test "a lead is never taken" {
  history = [Workaround { day: 20, job: :patterns, way: :lead(:quill) }]
  expect is_free(history, :lead(:quill))
}

test "only a tea with its own person hands a favour back, and the friendship stays" {
  asked = stan_helps_bea() + [:trace(:lemon_tree), unplug(:lemon_tree), :visit(:edith)]
  var game = played(asked + [plug_in(:ovens), :visit(:edith)])
  expect game.way_for(:ovens) == :by_hand(:stan) and game.way_for(:lemon_tree) is none

  expect game.play(:visit(:bea))
  expect game.way_for(:ovens) is none and are_friends(game.workarounds, :bea, :stan)
  expect game.last_traffic.get(:ovens) == 46

  expect game.play(:visit(:edith)) and game.way_for(:lemon_tree) == :by_hand(:stan)
}

test "nothing is handed back while anything on the job's own chain is cut" {
  game = played(stan_helps_bea() + [plug_in(:ovens), off(:cuckoo), :visit(:bea)])
  expect game.way_for(:ovens) == :by_hand(:stan)
}

test "someone who's overdue takes a favour on the day that it's handed back" {
  noor_waits = [
    Move.trace(:payslips), unplug(:payslips), :visit(:maureen), unplug(:patterns), off(:quill),
  ]
  game = played(noor_waits + weeks(5) + [plug_in(:payslips), :visit(:maureen)])
  expect game.workarounds[1..] == [
    Workaround { day: 56, job: :payslips, way: none },
    Workaround { day: 56, job: :patterns, way: Way.borrow(:menu) },
  ]
}

test "a trouble that's open when its workaround is handed back counts as mended" {
  twice = [unplug(:labels), :wait, :visit(:dev), off(:bertha), :wait]
  game = played(twice + [plug_in(:labels), :visit(:dev)])
  expect game.way_for(:labels) is none
  expect game.troubles.filter_map(trouble => trouble.ending?.outcome) == [:helped, :mended]
}

test "each helper is busy from the first of their month to its last day" {
  spans = Person.all.filter_map(person => {
    days = List.filled_by(365, day => day).filter(day => person.is_busy_on(day))
    "{person.name} {short_date(try days.first())} to {short_date(try days.last())}, {days.size}"
  })

  expect spans == [
    "edith Wed 1 Sep to Thu 30 Sep, 30", "joyce Sun 1 Aug to Tue 31 Aug, 31",
    "noor Sat 1 May to Mon 31 May, 31", "kit Tue 1 Jun to Wed 30 Jun, 30",
    "dev Fri 1 Oct to Sun 31 Oct, 31", "stan Mon 1 Nov to Tue 30 Nov, 30",
  ]
}

test "someone who's busy still lends their cable and does their own jobs" {
  game = played(until([Move.trace(:menu)], "3 May") + [unplug(:menu), :visit(:bea), :wait])
  expect game.way_for(:menu) == :borrow(:patterns) and game.troubles.is_empty()
  expect game.last_runs.get(:patterns).map(day => short_date(day)) == "Tue 11 May"
}

test "a tea on the last day of a month goes by that month" {
  // Noor is busy until 31 May, and Kit from 1 June.
  monday = until([:trace(:menu), :trace(:chess)], "31 May")
  cuts = [
    unplug(:menu), unplug(:patterns), unplug(:payslips), unplug(:chess), unplug(:night_school),
  ]
  expect played(monday + cuts + [Move.visit(:wilf)]).way_for(:chess) == :by_hand(:kit)
  bea_asks = played(monday + cuts + [Move.visit(:bea)])
  expect bea_asks.way_for(:menu) is none and symptoms_of(bea_asks)[0] == "menu Mon 31 May"
}

test "help that's arranged is only missed if the job's own chain is broken in the busy month" {
  mended = until(stan_helps_bea(), "25 Oct") + [plug_in(:ovens)]
  game = finished(until(mended, "6 Dec") + [unplug(:ovens)])
  expect symptoms_of(game) == ["ovens Mon 4 Jan"] and regard(game, :bea) == :fond
}

test "a repair on the day that the helper is free again is a mend" {
  // Dev takes on the Lisbon orders, and is busy until 1 November.
  helped = [Move.trace(:orders), unplug(:orders), :visit(:ines), plug_in(:orders)]
  waiting = until(helped, "25 Oct") + [unplug(:orders), Move.wait]
  expect finished(waiting).troubles[0].ending?.outcome == :resumed(:dev)
  expect finished(waiting + [plug_in(:orders)]).troubles[0].ending?.outcome == :mended
}

test "of two who want a favour on the same day, the earlier job gets it" {
  // The heater has been cut off for longer, and both are overdue when Stan is free.
  heater_fails = until([], "1 Nov") + [unplug(:lemon_tree), Move.wait]
  game = finished(heater_fails + [unplug(:ovens)])
  expect game.workarounds == [Workaround { day: 331, job: :ovens, way: Way.by_hand(:stan) }]
}
