// The state of the basement. It's all worked out from the log, so that nothing can be broken
// without an entry that broke it.
import ../world/cables { Cable, link_of }
import ../world/calendar { Day }
import ../world/machines { Machine }
import ./logbook { Entry, Part }

// Entry `at` disconnected the part, and no later entry connected it again.
pub spec fn is_standing_cut(log: [Entry], at: Int, part: Part) -> Bool {
  0 <= at < log.size
    and log[at].move.disconnects(part)
    and every later in at + 1..log.size { not log[later].move.connects(part) }
}

// Returns the position of the entry that has left this part disconnected, if it is.
pub fn cut_by(log: [Entry], part: Part) -> Size? {
  claim if result is some(at) { is_standing_cut(log, at, part) }
  claim if result is none {
    every at in 0..log.size { not is_standing_cut(log, at, part) }
  }

  latest =
    try log.find_last_where(entry => entry.move.disconnects(part) or entry.move.connects(part))
  if log[latest].move.disconnects(part) { latest } else { none }
}

pub fn is_on(log: [Entry], machine: Machine) -> Bool { cut_by(log, :machine(machine)) is none }

pub fn is_plugged_in(log: [Entry], cable: Cable) -> Bool { cut_by(log, :cable(cable)) is none }

// Returns the machine that the cable is plugged into, or was last pulled out of.
pub fn machine_of(log: [Entry], cable: Cable) -> Machine {
  claim result.kind == cable.kind()
  claim if log.is_empty() { result == cable.first_machine }

  latest = log.last_where(entry => entry.move is :reroute(moved, _) and moved == cable)
  if latest?.move is some(:reroute(_, machine)) { machine } else { cable.first_machine }
}

fn is_in(log: [Entry], cable: Cable, machine: Machine) -> Bool {
  machine_of(log, cable) == machine and is_plugged_in(log, cable)
}

pub fn plugged_into(log: [Entry], machine: Machine) -> List<Cable> {
  Cable.all.filter(cable => is_in(log, cable, machine))
}

pub fn free_sockets(log: [Entry], machine: Machine) -> Int {
  machine.sockets - Cable.all.count(cable => is_in(log, cable, machine))
}

// A chain has at most this many parts after this one.
spec fn height(part: Part) -> Int {
  of_machine = match part.kind() {
    :print | :phone => 4
    :records => 2
    :clock => 0
  }

  if part is :cable(_) { of_machine + 1 } else { of_machine }
}

// Returns the part that this one relies on directly.
fn supplier(log: [Entry], part: Part) -> Part? {
  claim if result is some(next) { height(next) < height(part) }

  match part {
    :cable(cable) => Part.machine(machine_of(log, cable))
    :machine(machine) => Part.cable(try link_of(machine))
  }
}

// Lists a part and all that it relies on: a cable, its machine, that machine's link, and so on.
pub fn chain(log: [Entry], start: Part) -> List<Part> {
  claim result.first() == start
  claim every i in 0..result.size { result.get(i + 1) == supplier(log, result[i]) }

  // A cable leads to the machine that it's in now, and a machine to its own link, if it has one.
  claim every i, part in result {
    match part {
      :cable(cable) => result.get(i + 1) == Part.machine(machine_of(log, cable))
      :machine(machine) => if result.get(i + 1) is some(next) {
        next is :cable(link) and link.serves == machine
      } else {
        every cable: Cable { cable.serves != machine }
      }
    }
  }

  claim terminates
  claim never panics

  var parts: List<Part> = [start]
  while supplier(log, parts[parts.size - 1]) is some(next) {
    invariant parts.size + height(parts[parts.size - 1]) <= 6
    decreases height(parts[parts.size - 1])

    parts.push(next)
  }

  parts
}

pub fn is_broken(log: [Entry], start: Part) -> Bool {
  chain(log, start).any(part => cut_by(log, part) is not none)
}

// Returns the positions of the entries that break the chain from `start`.
pub fn cuts_in_chain(log: [Entry], start: Part) -> List<Size> {
  claim result.is_empty() == not is_broken(log, start)
  claim every at in result {
    any part in chain(log, start) { is_standing_cut(log, at, part) }
  }

  claim every part in chain(log, start) {
    if cut_by(log, part) is some(at) { result.has(at) }
  }

  chain(log, start).filter_map(part => cut_by(log, part))
}

// There's one dust sheet. The machine under it goes on running, and is counted as retired.
pub fn spared(log: [Entry]) -> Machine? {
  latest = try log.last_where(entry => entry.move is :spare(_) | :uncover)
  if latest.move is :spare(machine) { machine } else { none }
}

pub fn count_off(log: [Entry]) -> Int { Machine.all.count(machine => not is_on(log, machine)) }

pub fn count_retired(log: [Entry]) -> Int {
  count_off(log) + if spared(log) is some(machine) and is_on(log, machine) { 1 } else { 0 }
}

// No machine has more plugs than sockets, and the one under the dust sheet is running.
pub spec fn is_sound(log: [Entry]) -> Bool {
  every machine: Machine {
    free_sockets(log, machine) >= 0 and (spared(log) != machine or is_on(log, machine))
  }
}

// An entry changes just the switch, the plug or the sheet that it names.
pub proof fn follows_the_log(before: [Entry], after: [Entry], entry: Entry) {
  require after == before + [entry]
  claim every part: Part {
    cut_by(after, part) == match entry.move {
      :disconnect(named) if named == part => some(before.size)
      :reconnect(named) if named == part => none
      :reroute(cable, _) if part == :cable(cable) => none
      else => cut_by(before, part)
    }
  }

  claim every cable: Cable {
    machine_of(after, cable)
      == if entry.move is :reroute(moved, machine) and moved == cable {
        machine
      } else {
        machine_of(before, cable)
      }
  }

  claim spared(after) == match entry.move {
    :spare(machine) => some(machine)
    :uncover => none
    else => spared(before)
  }
}

// A cut breaks the chains that its part is on, and no others.
pub proof fn breaks_its_chains(before: [Entry], after: [Entry], day: Day, part: Part, start: Part) {
  require after == before + [Entry { day, move: :disconnect(part) }]
  claim is_broken(after, start) == (is_broken(before, start) or chain(before, start).has(part))

  follows_the_log(before, after, Entry { day, move: :disconnect(part) })
  chains_agree(before, after, start, chain(before, start).size)
  prove chain(after, start) == chain(before, start)
}

// If no cable has moved, a chain is the same up to any position.
proof fn chains_agree(before: [Entry], after: [Entry], start: Part, last: Size) {
  require every cable: Cable { machine_of(after, cable) == machine_of(before, cable) }
  claim every at in 0..=last { chain(after, start).get(at) == chain(before, start).get(at) }

  if last > 0 { chains_agree(before, after, start, last - 1) }
}

// An entry fills at most one socket, and only in the machine that it plugs a cable into.
pub proof fn fills_one_socket(before: [Entry], after: [Entry], entry: Entry, machine: Machine) {
  require after == before + [entry]

  spec is_filled = match entry.move {
    :reroute(_, target) => target == machine
    :reconnect(:cable(cable)) => machine_of(before, cable) == machine
    else => false
  }

  claim free_sockets(after, machine) >= free_sockets(before, machine) - Int(is_filled)

  follows_the_log(before, after, entry)
  match entry.move {
    :reroute(moved, _) | :reconnect(:cable(moved)) | :disconnect(:cable(moved)) => count_differs_at(
      Cable.all,
      Int(moved),
      cable => is_in(before, cable, machine),
      cable => is_in(after, cable, machine),
    )
    else => count_same(
      Cable.all,
      cable => is_in(before, cable, machine),
      cable => is_in(after, cable, machine),
    )
  }
}
