// Players who get through a year at random, for tests that look at whole years.
import random
import ../world/cables { Cable }
import ../world/machines { Machine }
import ../world/people { Person }
import ./game { Game }
import ./logbook { Move, Part }

pub fn random_move(edit rng: random.Rng) -> Move {
  (machine, cable) = (Machine.all[rng.below(16)], Cable.all[rng.below(32)])
  part: Part = if rng.chance(0.5) { :machine(machine) } else { :cable(cable) }
  match rng.below(12) {
    0 => :disconnect(part)
    1..=5 => :reconnect(part)
    6..=8 => :reroute(cable, machine)
    9 => if rng.chance(0.3) { :trace(cable) } else { :spare(machine) }
    10 => :visit(Person.all[rng.below(12)])
    else => if rng.chance(0.5) { :wait } else { :disconnect(part) }
  }
}

// Blind moves seldom answer a trouble in time, so this goes after one of the latest.
fn attentive_move(game: Game, edit rng: random.Rng) -> Move {
  if game.troubles.is_empty() { return random_move(edit rng) }
  symptom = game.troubles[max(game.troubles.size - 1 - rng.below(3), 0)].symptom
  cause = game.log[symptom.causes[rng.below(symptom.causes.size)]]
  match rng.below(8) {
    0..=3 if cause.move is :disconnect(part) => :reconnect(part)
    4..=5 => :visit(symptom.job.person)
    6 => :uncover
    else => :wait
  }
}

// Returns all the moves that were tried, including refused ones and a few after the year's end.
pub fn random_year(seed: Int) -> List<Move> {
  var rng = random.new(seed), game = Game(), moves = List<Move>()
  (attention, zeal) = (rng.float() / 2.0, if rng.chance(0.3) { 0.1 } else { 0.0 })
  while not game.is_over() {
    var move = random_move(edit rng)
    if rng.chance(attention) { move = attentive_move(game, edit rng) }
    if rng.chance(zeal) { move = :disconnect(:machine(Machine.all[rng.below(16)])) }
    _ = game.play(move)
    moves.push(move)
  }

  for _ in 0..5 { moves.push(random_move(edit rng)) }
  moves
}
