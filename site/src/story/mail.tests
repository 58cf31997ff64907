import ../rules/game { replay }
import ../rules/knowledge { heard_troubles, knows_far_end }
import ../rules/logbook { Move }
import ../rules/playing {
  back_on, finished, off, played, plug_in, stan_helps_bea, unplug, until, weeks,
}
import ../rules/random_years { random_year }
import ../world/calendar { short_date }

fn senders_this_year(game: Game) -> List<Text> {
  inbox(game).filter(message => message.day > 0).map(message => "{message.sender()}")
}

test "a complaint reaches the help desk, and a silence doesn't" {
  game = played([off(:gossip), off(:bertha), off(:caxton)] + weeks(4))
  expect game.troubles.size == 3 and senders_this_year(game) == ["Maureen", "Noor"]
}

test "a memo counts what was retired on its own day" {
  game = finished([off(:telex)] + weeks(12) + [off(:squirrel)])
  bodies = inbox(game).filter(message => message.subject == "Progress").map(message => message.body)
  expect bodies.size == 4
  expect bodies[3].contains("see 2 machines retired. Your log shows 1.")
  expect bodies[2].contains("see 4 machines retired. Your log shows 2.")
}

test "a random year's inbox has one ticket for each complaint, newest first" {
  game = replay(random_year(each(0..40)))
  messages = inbox(game)
  tickets = messages.filter_map(message => message.trouble)
  complaints = game.troubles.filter(trouble => not trouble.symptom.job.is_quiet())
  expect tickets.size == complaints.size and complaints.all(trouble => tickets.has(trouble))
  expect Set.of(messages.map(message => message.id)).size == messages.size
  expect messages == messages.sorted_by(message => -message.day)
}

fn thanked_by(moves: [Move]) -> List<Person> {
  inbox(played(moves))
    .filter(message => message.reply is not none)
    .filter_map(message => message.person)
}

test "only a repair within the fortnight is thanked" {
  cut = [off(:dot), off(:bertha), off(:caxton)]
  expect thanked_by(cut + weeks(2) + [back_on(:dot), :wait]) == [:dev]
  expect thanked_by(cut + weeks(3) + [back_on(:dot), :wait]).is_empty()
  expect thanked_by([off(:dot), :wait, :visit(:dev)]).is_empty()
}

test "waiting for mail stops at a complaint, a closed ticket or the year's end, but not at a silence" {
  expect weeks_until_next(played([off(:pigeon)])) == 12
  expect weeks_until_next(played([off(:bertha)])) == 4
  expect weeks_until_next(played([off(:bertha)] + weeks(4))) == 2
  expect weeks_until_next(played(weeks(49))) == 3
}

test "a ticket says that the helper has no time, and isn't thanked when they have" {
  moves = [Move.trace(:ovens), unplug(:ovens), :visit(:bea), plug_in(:ovens)]
  game = played(until(moves, "29 Nov") + [unplug(:ovens), Move.wait])
  closed =
    inbox(game).first_where(message => message.id == "ticket-0-closed") else panic("no ticket")
  expect closed.body.ends_with(" And Stan has no time for it this month.") and closed.reply is none
}

fn warnings(game: Game) -> List<Text> {
  inbox(game)
    .filter(message => message.id.starts_with("busy"))
    .map(message => "{message.sender()}, {short_date(message.day)}")
}

test "warnings are due on the second Friday of the month before" {
  expect rota().map(duty => short_date(duty.warning_day()))
    == ["Fri 9 Apr", "Fri 14 May", "Fri 9 Jul", "Fri 13 Aug", "Fri 10 Sep", "Fri 8 Oct"]
}

test "a helper writes only if they hold a job on that day, and the note stays" {
  october = until(stan_helps_bea(), "4 Oct")
  hand_back = [plug_in(:ovens), Move.visit(:bea)]
  expect warnings(played(october)).is_empty() and weeks_until_next(played(october)) == 1
  expect warnings(finished(october)) == ["Stan, Fri 8 Oct"]
  expect warnings(finished(october + weeks(1) + hand_back)) == ["Stan, Fri 8 Oct"]
  expect warnings(finished(october + hand_back)).is_empty()
  expect warnings(finished(until([], "4 Oct") + stan_helps_bea())).is_empty()
}

test "a job that's taken on that very Friday is warned of" {
  // The ledger fails on 30 July. Mr Finch has no machine or cable to turn to by 13 August.
  game = finished(until([], "26 Jul") + [unplug(:ledger), off(:domesday)])
  expect game.troubles[0].ending?.day == 221 and warnings(game) == ["Miss Marlow, Fri 13 Aug"]
}

test "a warning about a quiet job neither tells of its silence nor gives away its cable" {
  game = played(until([unplug(:chess), unplug(:night_school)], "17 May"))
  expect inbox(game)[0].body
    == "I've been seeing to the chess game for Wilf, but I can't in June. I'll be revising, for no reason. I thought that somebody ought to know."
  expect inbox(game)[0].trouble is none
  expect heard_troubles(game).is_empty() and not knows_far_end(game, :chess)
}
