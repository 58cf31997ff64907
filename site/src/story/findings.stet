// What the technician can tell about a machine or a cable, in words.
import ../rules/game { Game }
import ../rules/knowledge { knows_far_end }
import ../rules/logbook { Entry }
import ../rules/wiring
import ../rules/workarounds { Way }
import ../world/cables { Cable, link_of }
import ../world/calendar { short_date }
import ../world/jobs { Job, job_on }
import ../world/machines { Machine }

pub fn machine_state(log: [Entry], machine: Machine) -> Text {
  if wiring.cut_by(log, :machine(machine)) is some(at) {
    return "Switched off since {short_date(log[at].day)}."
  }

  running = if wiring.spared(log) == machine {
    "Counted as retired, and running under your one dust sheet"
  } else {
    "Running"
  }

  link = link_of(machine) else return "{running}. It needs no other machine."
  match wiring.chain(log, :cable(link)).first_where(part => wiring.cut_by(log, part) is not none) {
    some(:machine(other)) => "{running}, but no use while {other.title} is off."
    some(:cable(cable)) => "{running}, but no use while {cable.title()} is unplugged."
    none => "{running}. It needs {wiring.machine_of(log, link).title}."
  }
}

pub fn last_use(game: Game, cable: Cable) -> Text {
  day = game.last_traffic.get(cable) else return "Not used since you came."
  "Last used {short_date(day)}."
}

pub fn purpose(game: Game, cable: Cable) -> Text {
  if cable.serves is some(machine) { return "Everything on {machine.title} depends on it." }
  if not knows_far_end(game, cable) { return "You don't know who's on the other end." }
  job = job_on(cable) else return "It goes to nobody."
  var text = "{job.person.title} needs it for {job.title}, {job.schedule.in_words()}."
  for other in jobs_done_by(game, :borrow(job)) {
    text.add(" {other.person.title} has come to rely on it too.")
  }

  text
}

pub fn jobs_done_by(game: Game, way: Way) -> List<Job> {
  Job.all.filter(job => game.way_for(job) == way)
}

pub fn cable_summary(game: Game, cable: Cable) -> Text {
  if not cable.goes_upstairs() { return last_use(game, cable) }
  if not knows_far_end(game, cable) { return "“{cable.tag}” · {last_use(game, cable)}" }
  job = job_on(cable) else return "Nobody."
  "{job.person.title}, for {job.title}."
}
