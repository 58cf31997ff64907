// Whole random years are audited against a plain model of the basement, which keeps its own
// switches and plugs, and shares no code with wiring.stet.
import random
import ../world/cables { Cable }
import ../world/calendar { last_day }
import ../world/machines { Machine }
import ../world/people { Person }
import ./game { Game }
import ./logbook { Move }

type Model {
  plugs: Map<Cable, Machine> = Map.of(Cable.all, cable => (cable, cable.first_machine)),
  cuts: Map<Part, Int> = Map(),
}

fn Model.apply(edit self, at: Int, move: Move) {
  match move {
    :disconnect(part) => @cuts[part] = at
    :reconnect(part) => _ = @cuts.swap_remove(part)
    :reroute(cable, machine) => {
      @plugs[cable] = machine
      _ = @cuts.swap_remove(:cable(cable))
    }
    else => {}
  }
}

fn Model.blame(self, start: Part?) -> List<Int> {
  part = start else return []
  next: Part? = match part {
    :cable(cable) => @plugs.get(cable).map(machine => Part.machine(machine))
    :machine(machine) =>
      Cable.all.first_where(link => link.serves == machine).map(link => Part.cable(link))
  }

  var blamed = @blame(next)
  if @cuts.get(part) is some(at) { blamed.push(at) }
  blamed
}

// Returns what's to blame for the job being down, which is nothing if it runs.
fn Model.causes(self, job: Job, way: Way?) -> Set<Int> {
  (own, other) = (@blame(Part.cable(job.cable)), @blame(way?.start()))
  if own.is_empty() or (way is not none and other.is_empty()) { Set() } else { Set.of(own + other) }
}

fn Model.plugs_fit(self, machine: Machine) -> Bool {
  plugged = Cable.all.filter(cable => @plugs.get(cable) == machine and not @cuts.has(:cable(cable)))
  plugged.size <= machine.sockets and plugged.all(cable => cable.kind() == machine.kind)
}

fn random_move(edit rng: random.Rng) -> Move {
  (machine, cable) = (Machine.all[rng.below(16)], Cable.all[rng.below(32)])
  part: Part = if rng.chance(0.5) { :machine(machine) } else { :cable(cable) }
  match rng.below(12) {
    0 => :disconnect(part)
    1..=5 => :reconnect(part)
    6..=8 => :reroute(cable, machine)
    9 => if rng.chance(0.3) { :trace(cable) } else { :spare(machine) }
    10 => :visit(Person.all[rng.below(12)])
    else => if rng.chance(0.5) { :wait } else { :disconnect(part) }
  }
}

fn audit_job(game: Game, model: Model, job: Job, day: Day) {
  way = game.workarounds.last_where(made => made.job == job and made.day <= day)?.way
  causes = model.causes(job, way)
  theirs = game.troubles.filter(trouble => trouble.symptom.job == job)
  is_waiting = theirs.any(trouble => trouble.symptom.day < day < (trouble.ending?.day else 999))
  reported = theirs.filter(trouble => trouble.symptom.day == day)

  if is_waiting { expect not causes.is_empty() }
  if job.is_needed_on(day) and not causes.is_empty() and not is_waiting {
    expect reported.size == 1 and reported[0].symptom.causes.size == causes.size
    expect reported[0].symptom.causes.all(at => causes.has(at))
  } else {
    expect reported.is_empty()
  }
}

test "a random year has just the symptoms that the model expects, with just its causes" {
  set_time_limit(120s)
  var rng = random.new(each(0..40)), game = Game(), model = Model {}
  while not game.is_over() { _ = game.play(random_move(edit rng)) }
  expect not game.troubles.is_empty()

  for day in 0..=last_day {
    for at, entry in game.log {
      if entry.day != day { continue }
      model.apply(at, entry.move)
      expect Machine.all.all(machine => model.plugs_fit(machine))
    }

    for job in Job.all { audit_job(game, model, job, day) }
  }
}
