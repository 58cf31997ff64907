// The machine or cable that the technician is looking at.
import ../rules/logbook { Entry, Part }
import ../rules/wiring
import ../session
import ../world/cables { Cable }

pub var chosen: Part? = none
var hovered: Part? = none

live shown: Part? = if @hovered is none { @chosen } else { @hovered }
live lit: List<Part> = if @shown is some(part) { joined_to(session.year.log, part) } else { [] }

pub fn choose(part: Part?) { @chosen = part }

pub fn hover(part: Part?) { @hovered = part }

pub fn is_dimmed(part: Part) -> Bool { @shown is not none and not @lit.has(part) }

// Lists what a part relies on, and everything that relies on it.
fn joined_to(log: [Entry], part: Part) -> List<Part> {
  runs = Cable.all.map(cable => run_from(log, :cable(cable)))
  run_from(log, part) + runs.filter(run => run.has(part)).flat_map(run => run)
}

// Follows a chain as far as its first loose plug.
fn run_from(log: [Entry], start: Part) -> List<Part> {
  var parts = wiring.chain(log, start)
  loose = parts.find_where(part => part is :cable(cable) and not wiring.is_plugged_in(log, cable))
  if loose is some(at) { parts.truncate(at + 1) }
  parts
}
