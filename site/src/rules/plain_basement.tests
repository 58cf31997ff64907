// A plain model of the basement. It keeps its own calendar, switches and plugs, and shares no code
// with wiring.stet or refusals.stet.
import ../world/cables { Cable }
import ../world/calendar { Day }
import ../world/jobs { Job }
import ../world/machines { Machine }
import ../world/people { Person }
import ./logbook { Move, Part }
import ./workarounds { Way }

// January comes round again for the year's last weekend.
const month_lengths = [31, 28, 31, 30, 31, 30, 31, 31, 30, 31, 30, 31, 31]

pub const busy_months: List<(Person, Int)> = [
  (:noor, 5), (:kit, 6), (:joyce, 8), (:edith, 9), (:dev, 10), (:stan, 11),
]

// Both are counted from 1.
pub fn month_and_date(day: Day) -> (Int, Int) {
  var month = 1, date = 4 + day
  while date > month_lengths[month - 1] {
    date -= month_lengths[month - 1]
    month += 1
  }

  (month, date)
}

pub data PlainBasement {
  plugs: Map<Cable, Machine> = Map.of(Cable.all, cable => (cable, cable.first_machine)),
  cuts: Map<Part, Size> = Map(),
  sheet: Machine? = none,
}

pub fn PlainBasement.apply(edit self, at: Size, move: Move) {
  match move {
    :disconnect(part) => _ = @cuts.get_or_insert(part, at)
    :reconnect(part) => _ = @cuts.swap_remove(part)
    :reroute(cable, machine) => {
      @plugs[cable] = machine
      _ = @cuts.swap_remove(:cable(cable))
    }
    :spare(machine) => @sheet = machine
    :uncover => @sheet = none
    else => {}
  }
}

pub fn PlainBasement.is_off(self, machine: Machine) -> Bool { @cuts.has(:machine(machine)) }

pub fn PlainBasement.parts_under(self, part: Part) -> List<Part> {
  next: Part? = match part {
    :cable(cable) => @plugs.get(cable).map(machine => Part.machine(machine))
    :machine(machine) =>
      Cable.all.first_where(link => link.serves == machine).map(link => Part.cable(link))
  }

  if next is some(below) { [part] + @parts_under(below) } else { [part] }
}

pub fn PlainBasement.parts_for(self, way: Way) -> List<Part> {
  match way {
    :lead(machine) => @parts_under(:machine(machine))
    :borrow(job) => @parts_under(:cable(job.cable))
    :by_hand(_) => []
  }
}

fn PlainBasement.blame(self, parts: [Part]) -> List<Size> {
  parts.filter_map(part => @cuts.get(part))
}

pub fn PlainBasement.works(self, way: Way, day: Day) -> Bool {
  if way is :by_hand(helper) and busy_months.has((helper, month_and_date(day).0)) { return false }
  @blame(@parts_for(way)).is_empty()
}

// Returns what's to blame for the job being down, which is nothing if it runs.
pub fn PlainBasement.causes(self, job: Job, way: Way?, day: Day) -> Set<Size> {
  own = @blame(@parts_under(:cable(job.cable)))
  other = way else return Set.of(own)
  if own.is_empty() or @works(other, day) { Set() } else { Set.of(own + @blame(@parts_for(other))) }
}

pub fn PlainBasement.plugs_fit(self, machine: Machine) -> Bool {
  plugged = Cable.all.filter(cable => @plugs.get(cable) == machine and not @cuts.has(:cable(cable)))
  plugged.size <= machine.sockets and plugged.all(cable => cable.first_machine.kind == machine.kind)
}
