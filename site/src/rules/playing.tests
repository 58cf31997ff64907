// Helpers for tests that play part of a year.
import ../world/machines { Machine }
import ./game { Game }
import ./logbook { Move }

pub fn off(machine: Machine) -> Move { :disconnect(:machine(machine)) }

pub fn back_on(machine: Machine) -> Move { :reconnect(:machine(machine)) }

pub fn weeks(count: Size) -> List<Move> { List.filled(count, Move.wait) }

// Plays moves that should all be allowed.
pub fn played(moves: [Move]) -> Game {
  var game = Game()
  for move in moves {
    if not game.play(move) { panic("a test's move was refused") }
  }

  game
}

// Plays the moves, and then waits for the year to end.
pub fn finished(moves: [Move]) -> Game {
  var game = played(moves)
  while game.play(:wait) {}
  game
}
