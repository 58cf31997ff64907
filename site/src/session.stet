// The game that's being played. Only its moves are saved, and the rest is replayed from them.
import json { Json }
import storage
import ./rules/game { Game, replay }
import ./rules/logbook { Move }
import ./story/mail { Message }

data Saved { moves: List<Move> = [], opened: List<Text> = [] }
Saved is Json

live saved = storage.slot("year", Saved {})
live moves = @saved.value.moves
pub live year: Game = replay(@moves)
pub live inbox: List<Message> = mail.inbox(@year)

// These are the ids of this year's messages that haven't been opened.
pub live unread: List<Text> = @inbox
  .filter(message => message.day >= 0 and not @saved.value.opened.has(message.id))
  .map(message => message.id)

// A trip keeps all that its report needs, since another tab may change the year while it's read.
pub data Trip { move: Move, before: Game, after: Game }

// This is the trip upstairs that's being told in a dialog.
pub var trip: Trip? = none

pub fn end_trip() { @trip = none }

pub fn play(move: Move) {
  var after = copy @year
  if not after.play(move) { return }
  if move is :trace(_) | :visit(_) { @trip = Trip { move, before: @year, after } }
  @saved.change(it => it.moves.push(move))
}

pub fn wait_for_mail() {
  waits = List.filled(mail.weeks_until_next(@year), Move.wait)
  @saved.change(it => it.moves.extend(waits))
}

pub fn mark_read(id: Text) {
  if @unread.has(id) { @saved.change(it => it.opened.push(id)) }
}

pub fn start_again() { @saved.set(Saved {}) }
