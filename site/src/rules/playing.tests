// Helpers for tests that play part of a year.
import ../world/cables { Cable }
import ../world/machines { Machine }
import ./game { Game }
import ./logbook { Move }

pub fn off(machine: Machine) -> Move { :disconnect(:machine(machine)) }

pub fn back_on(machine: Machine) -> Move { :reconnect(:machine(machine)) }

pub fn unplug(cable: Cable) -> Move { :disconnect(:cable(cable)) }

pub fn plug_in(cable: Cable) -> Move { :reconnect(:cable(cable)) }

pub fn weeks(count: Size) -> List<Move> { List.filled(count, Move.wait) }

// The cable is out for a week, and then back in for one.
pub fn lapse(cable: Cable) -> List<Move> { [unplug(cable), :wait, plug_in(cable), :wait] }

// Stan takes on the oven timer at this tea, on 11 January. It's then 18 January.
pub fn stan_helps_bea() -> List<Move> { [unplug(:ovens), :wait, :visit(:bea)] }

// Plays moves that should all be allowed.
pub fn played(moves: [Move]) -> Game {
  var game = Game()
  for move in moves {
    if not game.play(move) { panic("a test's move was refused") }
  }

  game
}

// Plays the moves, and then waits for the year to end.
pub fn finished(moves: [Move]) -> Game {
  var game = played(moves)
  while game.play(:wait) {}
  game
}

// Seven machines go and an eighth is spared, without any job ever being broken when it's needed.
pub fn careful_plan() -> List<Move> {
  [
    off(:telex), :disconnect(:cable(:typing_pool)), :disconnect(:cable(:parasols)),
    :reroute(:patterns, :bertha), off(:caxton), :disconnect(:cable(:caxton_link)),
    :reroute(:letters, :bertha), off(:quill), :reroute(:tax, :mother), off(:domesday),
    :reroute(:stocktake, :magpie), off(:squirrel), :reroute(:birthdays, :magpie), off(:temp2),
    :reroute(:chess, :pigeon), :reroute(:night_school, :hermes), off(:gossip), :spare(:tock),
  ]
}
