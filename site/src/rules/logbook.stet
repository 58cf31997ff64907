// What the technician can do, and the dated log of what has been done.
import json { Json }
import ../world/cables { Cable }
import ../world/calendar { Day }
import ../world/machines { Kind, Machine }
import ../world/people { Person }

pub type Part = machine(Machine) | cable(Cable)

// To disconnect a part is to switch a machine off, or to pull a cable's plug.
pub type Move =
  | disconnect(Part)
  | reconnect(Part)
  | reroute(Cable, Machine)
  | spare(Machine)
  | uncover
  | trace(Cable)
  | visit(Person)
  | wait

pub Part is Json
pub Move is Json

// A cable only ever moves to a machine of its own kind, which keeps every chain from looping.
pub data Entry { day: Day, move: Move } where move.fits()

pub fn Move.fits(self) -> Bool {
  if self is :reroute(cable, machine) { cable.kind() == machine.kind } else { true }
}

// Breaking things takes no time at all, and being careful takes a lot.
pub fn Move.weeks(self) -> Size {
  match self {
    :disconnect(_) | :reconnect(_) | :spare(_) | :uncover => 0
    :visit(_) | :wait => 1
    :reroute(_, _) | :trace(_) => 2
  }
}

pub fn Move.disconnects(self, part: Part) -> Bool { self == :disconnect(part) }

pub fn Move.connects(self, part: Part) -> Bool {
  match self {
    :reconnect(other) => other == part
    :reroute(cable, _) => part == :cable(cable)
    else => false
  }
}

pub fn Part.title(self) -> Text {
  match self {
    :machine(machine) => machine.title
    :cable(cable) => cable.title()
  }
}

pub fn Part.kind(self) -> Kind {
  match self {
    :machine(machine) => machine.kind
    :cable(cable) => cable.kind()
  }
}
