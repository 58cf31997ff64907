// Helpers for tests that play part of a year.
import ../world/cables { Cable }
import ../world/calendar { short_date }
import ../world/machines { Machine }
import ../world/people { Person }
import ./game { Game }
import ./logbook { Move }

pub fn off(machine: Machine) -> Move { :disconnect(:machine(machine)) }

pub fn back_on(machine: Machine) -> Move { :reconnect(:machine(machine)) }

pub fn unplug(cable: Cable) -> Move { :disconnect(:cable(cable)) }

pub fn plug_in(cable: Cable) -> Move { :reconnect(:cable(cable)) }

pub fn weeks(count: Size) -> List<Move> { List.filled(count, Move.wait) }

// The cable is out for a week, and then back in for one.
pub fn lapse(cable: Cable) -> List<Move> { [unplug(cable), :wait, plug_in(cable), :wait] }

// Stan takes on the oven timer at this tea, on 11 January. It's then 18 January.
pub fn stan_helps_bea() -> List<Move> { [unplug(:ovens), :wait, :visit(:bea)] }

// Colin's two jobs are both cut off. He has no way to sound the hooter until the stocktake makes
// him friends with Wilf, who knows Kit. It's then 15 February.
pub fn colin_needs_two_friends() -> List<Move> {
  [
    :trace(:stocktake), unplug(:stocktake), :reroute(:guarantees, :squirrel), unplug(:magpie_link),
    :reroute(:franking, :cuckoo), off(:tock), unplug(:hooter),
  ]
}

// Adds waits to the moves until it's the Monday that's given, as in "1 Nov".
pub fn until(moves: [Move], monday: Str) -> List<Move> {
  week =
    List.filled_by(52, week => short_date(7 * week)).find("Mon {monday}") else panic("not a Monday")
  until_week(moves, week)
}

// Adds waits to the moves until the year is over.
pub fn whole_year(moves: [Move]) -> List<Move> { until_week(moves, 52) }

fn until_week(moves: [Move], week: Size) -> List<Move> {
  moves + weeks(week - moves.sum(move => move.weeks()))
}

// Plays moves that should all be allowed.
pub fn played(moves: [Move]) -> Game {
  var game = Game()
  for move in moves {
    if not game.play(move) { panic("a test's move was refused") }
  }

  game
}

// Plays the moves, and then waits for the year to end.
pub fn finished(moves: [Move]) -> Game { played(whole_year(moves)) }

// Lists each complaint and silence, as in "tax Tue 13 Apr".
pub fn symptoms_of(game: Game) -> List<Text> {
  game.troubles.map(trouble => "{trouble.symptom.job.name} {short_date(trouble.symptom.day)}")
}

// Eleven jobs hang on BIG BEN, by links, a lead and a loan, and three untraced cables do too.
pub fn crowded_year() -> List<Move> {
  known: List<Cable> = [
    :orders, :labels, :payslips, :menu, :ledger, :chess, :hooter, :letters, :forecast,
    :night_school, :patterns,
  ]
  known.map(cable => Move.trace(cable)) + [
    unplug(:parasols), :reroute(:quill_link, :mother), :reroute(:forecast, :hermes),
    :reroute(:patterns, :bertha), unplug(:labels), :visit(:dev), unplug(:menu), :visit(:bea),
  ]
}

// Seven machines go and an eighth is spared, without any job ever being broken when it's needed.
pub fn careful_plan() -> List<Move> {
  [
    off(:telex), unplug(:typing_pool), unplug(:parasols), :reroute(:patterns, :bertha),
    off(:caxton), unplug(:caxton_link), :reroute(:letters, :bertha), off(:quill),
    :reroute(:tax, :mother), off(:domesday), :reroute(:stocktake, :magpie), off(:squirrel),
    :reroute(:birthdays, :magpie), off(:temp2), :reroute(:chess, :pigeon),
    :reroute(:night_school, :hermes), off(:gossip), :spare(:tock),
  ]
}

// Eight machines go, and everyone is noticed in time.
pub fn outright_win() -> List<Move> {
  others = Person.all.filter(person => person is not (:dev | :bea))
  [
    off(:telex), unplug(:parasols), unplug(:typing_pool), :reroute(:patterns, :bertha),
    :reroute(:letters, :bertha), :reroute(:tax, :mother), unplug(:caxton_link),
    :reroute(:stocktake, :magpie), :reroute(:birthdays, :magpie), :reroute(:chess, :pigeon),
    :reroute(:night_school, :hermes), off(:caxton), off(:quill), off(:domesday), off(:squirrel),
    off(:temp2), off(:gossip), :trace(:labels), :trace(:menu), unplug(:labels), :visit(:dev),
    off(:dot), :visit(:bea),
  ] + others.map(person => Move.visit(person))
}
