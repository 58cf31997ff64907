// The game that's being played. Only its moves are saved, and the rest is replayed from them.
import json { Json }
import storage
import ./rules/game { Game, replay }
import ./rules/logbook { Move }

data Saved { moves: List<Move> = [] }
Saved is Json

live saved = storage.slot("year", Saved {})
live moves = @saved.value.moves
pub live year: Game = replay(@moves)

pub fn play(move: Move) {
  if @year.refusal(move) is not none { return }
  @saved.change(it => it.moves.push(move))
}
