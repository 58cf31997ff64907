// The game that's being played. Only its moves are saved, and the rest is replayed from them.
import json { Json }
import storage
import ./rules/game { Game, replay }
import ./rules/logbook { Entry, Move }

data Saved { moves: List<Move> = [] }
Saved is Json

live saved = storage.slot("year", Saved {}, on.outside_change: end_trip())
live moves = @saved.value.moves
pub live year: Game = replay(@moves)

// This is the trip upstairs that's being told in a dialog.
pub var trip: Entry? = none

pub fn end_trip() { @trip = none }

pub fn play(move: Move) {
  if @year.refusal(move) is not none { return }
  if move is :trace(_) | :visit(_) { @trip = Entry { day: @year.today, move } }
  @saved.change(it => it.moves.push(move))
}
