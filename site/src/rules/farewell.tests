import ./logbook { Move }
import ./playing {
  back_on, careful_plan, colin_needs_two_friends, finished, lapse, off, outright_win, plug_in,
  unplug, until, weeks,
}
import ./promises { promise_stands }
import ./quota { quota_result }

test "doing nothing harms nobody and notices nobody" {
  game = finished([])
  expect Person.all.all(person => regard(game, person) == :polite)
  expect quota_result(game) == :missed
}

test "the ledger can end in each way" {
  cut: List<Move> = [unplug(:ledger)]
  mend: List<Move> = [plug_in(:ledger)]
  tea: List<Move> = [:visit(:finch)]
  expect regard(finished(cut + weeks(2) + mend), :finch) == :thankful(:ledger)
  expect regard(finished(cut + weeks(2) + tea), :finch) == :fond
  expect regard(finished(cut + weeks(3) + tea), :finch) == :forgiving(:ledger)
  expect regard(finished(tea + cut + weeks(3) + mend), :finch) == :hurt(:ledger)
  expect regard(finished(weeks(51) + cut), :finch) == :hurt(:ledger)
}

test "someone with no workaround forgives a late repair" {
  game = finished([off(:pigeon)] + weeks(9) + [back_on(:pigeon)])
  expect regard(game, :stan) == :forgiving(:forecast)
}

test "mending someone's latest trouble doesn't make up for an earlier one" {
  game = finished([off(:bertha), off(:domesday)] + weeks(15) + [back_on(:domesday)])
  expect game.troubles.filter_map(trouble => trouble.ending?.outcome) == [:coped, :mended]
  expect regard(game, :maureen) == :hurt(:payslips)
}

test "a tea that finds no way makes no amends for coping alone later" {
  // DOT stays on, or Bea would take Noor's help before Dev came to know her.
  (cut, later) = ([unplug(:labels), off(:bertha), off(:caxton), :wait], [off(:hermes)])
  game = finished(cut + [Move.visit(:dev)] + later)
  expect game.troubles[0].ending?.outcome == :coped and regard(game, :dev) == :hurt(:labels)
  expect regard(finished(cut + weeks(1) + later), :dev) == :hurt(:labels)
}

test "a second tea is in time on the fortnight's last day, and makes amends after it" {
  promised = [off(:dot), off(:bertha), off(:caxton), :wait, :visit(:dev), back_on(:caxton)]
  expect regard(finished(promised), :dev) == :hurt(:labels)
  expect regard(finished(promised + [Move.wait, :visit(:dev)]), :dev) == :forgiving(:labels)
  expect regard(finished(promised + [Move.visit(:dev)]), :dev) == :fond
}

test "each time that someone copes alone takes a later tea, though one tea can follow both" {
  (first, second) = ([off(:dot)] + weeks(3), [off(:bertha)] + weeks(3))
  tea = [Move.visit(:dev)]
  expect regard(finished(first + tea + second), :dev) == :hurt(:labels)
  expect regard(finished(first + second + tea), :dev) == :forgiving(:labels)
}

test "a yearly job that's cut after its day leaves a surprise for next year" {
  game = finished([Move.visit(:maureen)] + weeks(20) + [off(:domesday)])
  expect game.troubles.is_empty()
  expect regard(game, :maureen) == :unaware(:tax) and noticed_in_time(game).is_empty()
}

test "there's time to meet the quota on paper and notice everyone" {
  game = finished(careful_plan() + Person.all.map(person => Move.visit(person)))
  expect game.troubles.is_empty() and game.workarounds.is_empty()
  expect quota_result(game) == :met_on_paper and noticed_in_time(game).size == 12
}

test "leaving the heater to Stan lets Miss Marlow down, since it's needed in his busy month" {
  last_machine: List<Move> = [
    :trace(:lemon_tree), :trace(:franking), :uncover, off(:tock), :visit(:kit),
  ]
  game = finished(careful_plan() + last_machine + Person.all.map(person => Move.visit(person)))
  expect quota_result(game) == :met and noticed_in_time(game).size == 11
  expect regard(game, :edith) == :hurt(:lemon_tree)
}

test "with warnings, eight can really go and everyone still be noticed" {
  game = finished(outright_win())
  expect quota_result(game) == :met and noticed_in_time(game).size == 12
  expect game.troubles.is_empty()
}

test "one tea in time is enough, even if a friend made over the second job helps with the first" {
  expect regard(finished(colin_needs_two_friends() + [:wait, :visit(:colin)]), :colin) == :fond
}

test "the stocktake is left broken if it rests on Miss Marlow, who's busy when it's next due" {
  teas = [unplug(:guarantees), :visit(:colin), unplug(:birthdays), unplug(:tax), :visit(:colin)]
  game = finished(until(colin_needs_two_friends() + [:wait, :visit(:colin)], "6 Dec") + teas)
  expect game.job_held_by(:edith) == :stocktake and regard(game, :colin) == :unaware(:stocktake)
}

test "a heater that rests on Stan is named after a promised job, and before another broken one" {
  traces: List<Move> = [:trace(:lemon_tree), :trace(:letters), :trace(:payslips)]
  heater = until(traces, "13 Dec") + [unplug(:lemon_tree)]
  expect regard(finished(heater + [:visit(:edith), unplug(:letters)]), :edith)
    == :unaware(:lemon_tree)

  // Joyce types Maureen's payslips, and so can't take on the letters.
  joyce_is_taken = [off(:dot), off(:bertha), :visit(:maureen)]
  game = finished(heater + [unplug(:letters)] + joyce_is_taken + [Move.visit(:edith)])
  expect game.job_held_by(:stan) == :lemon_tree and regard(game, :edith) == :disappointed(:letters)
}

// The tea is on 19 April, and finds no way. By 26 April, only the tax forms are still cut.
fn promise_the_tax_forms() -> List<Move> {
  cuts = [unplug(:tax), unplug(:ledger), unplug(:birthdays)]
  [Move.trace(:tax)] + weeks(13) + cuts + [:visit(:maureen), plug_in(:ledger), plug_in(:birthdays)]
}

test "a promise stands until a day passes on which its job can run" {
  expect regard(finished(promise_the_tax_forms()), :maureen) == :disappointed(:tax)

  kept = promise_the_tax_forms() + [plug_in(:tax)]
  expect regard(finished(kept), :maureen) == :fond
  expect regard(finished(kept + [:wait, unplug(:tax)]), :maureen) == :unaware(:tax)
  expect regard(finished(kept + [unplug(:tax)]), :maureen) == :disappointed(:tax)
}

test "a promised job is named before a broken one that Staff lists first" {
  game = finished(promise_the_tax_forms() + weeks(35) + [unplug(:payslips)])
  expect not game.can_run(:payslips) and regard(game, :maureen) == :disappointed(:tax)
}

test "someone who's still waiting doesn't sign, whatever was promised" {
  game = finished([off(:pigeon), :wait, :visit(:stan)])
  expect promise_stands(game, :forecast) and regard(game, :stan) == :hurt(:forecast)
}

test "a job may fail once but not twice, and tea doesn't change that" {
  expect regard(finished(lapse(:labels)), :dev) == :thankful(:labels)

  game = finished(lapse(:labels) + lapse(:labels) + [each(Move.wait, Move.visit(:dev))])
  expect regard(game, :dev) == :weary(:labels, 2) and noticed_in_time(game).is_empty()
}

test "a workaround's failure counts against its job" {
  game = finished([unplug(:labels), :wait, :visit(:dev), off(:bertha), :wait, back_on(:bertha)])
  expect game.way_for(:labels) == :lead(:bertha) and regard(game, :dev) == :weary(:labels, 2)
}

test "one failure each of two jobs is excused" {
  game = finished([unplug(:ovens), :wait, plug_in(:ovens), unplug(:menu), :wait, plug_in(:menu)])
  expect game.troubles.size == 2 and noticed_in_time(game) == [:bea]
}

test "two silences count though neither was heard, unless one was mended late" {
  expect regard(finished(lapse(:forecast) + lapse(:forecast)), :stan) == :weary(:forecast, 2)

  long_lapse = [unplug(:forecast)] + weeks(3) + [plug_in(:forecast)]
  expect regard(finished(lapse(:forecast) + long_lapse), :stan) == :forgiving(:forecast)
}

test "the job that failed most often is named, and on a tie the one that Staff lists first" {
  tie = lapse(:menu) + lapse(:ovens) + lapse(:ovens) + lapse(:menu)
  expect regard(finished(tie), :bea) == :weary(:ovens, 2)
  expect regard(finished(lapse(:menu) + tie), :bea) == :weary(:menu, 3)
}

test "a refusal to sign or a broken job comes before a job that failed twice" {
  twice = lapse(:hooter) + lapse(:hooter)
  expect regard(finished(twice + [unplug(:stocktake)]), :colin) == :hurt(:stocktake)
  expect regard(finished(twice + weeks(40) + [unplug(:stocktake)]), :colin) == :unaware(:stocktake)
}
