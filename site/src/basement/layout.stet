// Where everything goes in the drawing of the basement.
import ../rules/logbook { Entry, Part }
import ../rules/wiring
import ../world/cables { Cable }
import ../world/machines { Machine }

pub const width = 1240
pub const height = 700
pub const shelf_y = 335
pub const floor_y = 655

const machines_in_row = 8
const machine_spacing = 140
const socket_spacing = 22
const plug_length = 20
const ceiling_y = 56

pub data Point { x: Int, y: Int }

pub fn Point.translation(self) -> Text { "translate({@x} {@y})" }

fn is_on_shelf(machine: Machine) -> Bool { Int(machine) < machines_in_row }

pub fn width_of(machine: Machine) -> Int {
  if is_on_shelf(machine) { 92 } else { 112 }
}

pub table height_of(machine: Machine) -> Int {
  :dot or :pigeon                  => 68
  :telex or :caxton or :quill      => 82
  :hermes or :bertha or :gossip    => 98
  :temp2 or :cuckoo                => 125
  :magpie or :squirrel or :tock    => 150
  :mother or :big_ben or :domesday => 178
}

// Returns the middle of the machine's top. Those on the floor stand below the gaps on the shelf.
pub fn top_of(machine: Machine) -> Point {
  across = Int(machine) % machines_in_row * machine_spacing
  if is_on_shelf(machine) {
    Point { x: 160 + across, y: shelf_y - height_of(machine) }
  } else {
    Point { x: 90 + across, y: floor_y - height_of(machine) }
  }
}

pub fn socket_offset(machine: Machine, socket: Int) -> Int {
  (2 * socket + 1 - machine.sockets) * socket_spacing / 2
}

pub fn hole_of(cable: Cable) -> Point { Point { x: 45 + 50 * Int(cable), y: ceiling_y } }

// The rules only count sockets. Here each plug is given the first that's free, and keeps it while
// its neighbors come and go.
fn seat_plugs(log: [Entry]) -> Map<Cable, (Machine, Int)> {
  var seats = Map<Cable, (Machine, Int)>()
  for cable in Cable.all { seat(edit seats, cable, cable.first_machine) }
  for at, entry in log {
    match entry.move {
      :disconnect(:cable(cable)) => _ = seats.swap_remove(cable)
      :reconnect(:cable(cable)) => seat(edit seats, cable, wiring.machine_of(log[..at], cable))
      :reroute(cable, machine) => seat(edit seats, cable, machine)
      else => {}
    }
  }

  seats
}

fn seat(edit seats: Map<Cable, (Machine, Int)>, cable: Cable, machine: Machine) {
  var socket = 0
  while seats.any((_, taken) => taken == (machine, socket)) { socket += 1 }
  seats[cable] = (machine, socket)
}

pub data DrawnCable { key cable: Cable, path: Text, plug: Point, is_loose: Bool }

pub fn draw_cables(log: [Entry]) -> List<DrawnCable> {
  seats = seat_plugs(log)
  Cable.all.map(cable => {
    machine = wiring.machine_of(log, cable)
    top = top_of(machine)
    plug = if seats.get(cable) is some((_, socket)) {
      Point { x: top.x + socket_offset(machine, socket), y: top.y - plug_length }
    } else {
      // A loose plug dangles above its machine, a little way from any others.
      Point { x: top.x - 28 + Int(cable) % 5 * 14, y: top.y - 52 - Int(cable) % 3 * 6 }
    }

    DrawnCable { cable, path: path_of(cable, machine, plug), plug, is_loose: not seats.has(cable) }
  })
}

fn path_of(cable: Cable, machine: Machine, plug: Point) -> Text {
  if cable.serves is some(owner) { return link_path(owner, plug) }
  hole = hole_of(cable)
  if is_on_shelf(machine) { return "M {hole.x} {hole.y} {hang(hole, plug)}" }

  gap = Point { x: (plug.x + top_of(machine).x) / 2, y: shelf_y - 90 }
  below = Point { ..gap, y: shelf_y + 25 }
  "M {hole.x} {hole.y} {hang(hole, gap)} V {below.y} {hang(below, plug)}"
}

// A link drops from a machine on the shelf, and arches over from one on the floor.
fn link_path(owner: Machine, plug: Point) -> Text {
  top = top_of(owner)
  if is_on_shelf(owner) {
    start = Point { x: top.x, y: shelf_y + 20 }
    return "M {start.x} {start.y} {hang(start, plug)}"
  }

  x = if plug.x < top.x { top.x - 50 } else { top.x + 50 }
  peak = min(top.y, plug.y) - 55
  "M {x} {top.y} C {x} {peak} {plug.x} {peak} {plug.x} {plug.y}"
}

// A lead that someone has run down the stairs is taped to the machine's right side.
pub fn lead_end(machine: Machine) -> Point {
  top = top_of(machine)
  Point { x: top.x + width_of(machine) / 2, y: top.y + height_of(machine) - 22 }
}

pub fn lead_path(machine: Machine) -> Text {
  end = lead_end(machine)
  if is_on_shelf(machine) { return "M 1215 500 C 1120 380 {end.x} 520 {end.x} {end.y}" }
  "M 1215 560 Q 1190 690 1150 690 H {end.x + 20} Q {end.x} 690 {end.x} {end.y}"
}

// Gives a curve that leaves one point and reaches the other going straight down.
fn hang(from: Point, to: Point) -> Text {
  slack = (to.y - from.y) * 2 / 3
  "C {from.x} {from.y + slack} {to.x} {to.y - slack} {to.x} {to.y}"
}
