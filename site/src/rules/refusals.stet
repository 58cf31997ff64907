// Which moves are allowed.
import ../world/cables { Cable }
import ../world/calendar { Day, weeks_in_year }
import ../world/machines { Machine }
import ./logbook { Entry, Move, Part }
import ./wiring

pub table Refusal | text: Str {
  year_is_over    | "The year is over."
  no_time         | "There isn't enough of the year left."
  already_done    | "That's been done already."
  wrong_kind      | "That plug doesn't fit."
  no_socket       | "Every socket is taken."
  switched_off    | "It's switched off."
  under_sheet     | "Take the dust sheet off first."
}

spec fn has_room_for(log: [Entry], machine: Machine, cable: Cable) -> Bool {
  plugs = Cable.all.count(
    other => wiring.machine_of(log, other) == machine and wiring.is_plugged_in(log, other)
  )
  machine.kind == cable.kind() and plugs < machine.sockets
}

spec fn makes_sense(log: [Entry], move: Move) -> Bool {
  match move {
    :disconnect(:machine(machine)) | :spare(machine) =>
      wiring.is_on(log, machine) and wiring.spared(log) != machine
    :disconnect(:cable(cable)) => wiring.is_plugged_in(log, cable)
    :reconnect(:machine(machine)) => not wiring.is_on(log, machine)
    :reconnect(:cable(cable)) => not wiring.is_plugged_in(log, cable)
      and has_room_for(log, wiring.machine_of(log, cable), cable)
    :reroute(cable, machine) => machine != wiring.machine_of(log, cable)
      and wiring.is_on(log, machine)
      and has_room_for(log, machine, cable)
    :uncover => wiring.spared(log) is not none
    :trace(cable) => cable.serves is none and every entry in log { entry.move != move }
    :visit(_) | :wait => true
  }
}

pub fn refusal(log: [Entry], today: Day, move: Move) -> Refusal? {
  // A move is allowed exactly when it makes sense, and begins and ends within the 52 weeks.
  claim (result is none) == (makes_sense(log, move) and today / 7 + max(move.weeks(), 1) <= 52)

  weeks_left = weeks_in_year - today / 7
  if weeks_left <= 0 { return :year_is_over }
  if move.weeks() > weeks_left { return :no_time }
  if is_already_done(log, move) { return :already_done }

  match move {
    :disconnect(:machine(machine)) if wiring.spared(log) == machine => :under_sheet
    :spare(machine) | :reroute(_, machine) if not wiring.is_on(log, machine) => :switched_off
    :reroute(cable, machine) => misfit(log, cable, machine)
    :reconnect(:cable(cable)) => misfit(log, cable, wiring.machine_of(log, cable))
    else => none
  }
}

fn is_already_done(log: [Entry], move: Move) -> Bool {
  match move {
    :disconnect(part) => wiring.cut_by(log, part) is not none
    :reconnect(part) => wiring.cut_by(log, part) is none
    :reroute(cable, machine) => wiring.machine_of(log, cable) == machine
    :spare(machine) => wiring.spared(log) == machine
    :uncover => wiring.spared(log) is none
    // Both ends of a link are in plain sight.
    :trace(cable) => not cable.goes_upstairs() or log.any(entry => entry.move == move)
    :visit(_) | :wait => false
  }
}

fn misfit(log: [Entry], cable: Cable, machine: Machine) -> Refusal? {
  if cable.kind() != machine.kind { return :wrong_kind }
  if wiring.free_sockets(log, machine) <= 0 { return :no_socket }
  none
}

// No allowed move overfills a machine, or leaves one switched off under the dust sheet.
pub proof fn keeps_basement_sound(before: [Entry], after: [Entry], entry: Entry) {
  require after == before + [entry] and refusal(before, entry.day, entry.move) is none
  require wiring.is_sound(before)
  claim wiring.is_sound(after)

  prove every machine: Machine { wiring.free_sockets(after, machine) >= 0 } by {
    wiring.fills_one_socket(before, after, entry, machine)
  }
}
