// A symptom is what the technician's cuts look like from upstairs: a complaint, or a silence.
import ../world/calendar { DatedDay, Day }
import ../world/jobs { Job }
import ./logbook { Entry, Part }
import ./wiring { chain, is_standing_cut }
import ./workarounds { Way }

pub data Symptom {
  day: DatedDay,
  job: Job,
  way: Way?,           // The workaround that the job had, which was broken or busy.
  log_size: Size,      // How many entries the log had that day.
  causes: List<Size>,  // The positions in the log of the disconnections that are to blame.
}

// A job runs by its own cable or by its workaround, so it only fails when neither works.
pub fn can_run(log: [Entry], job: Job, way: Way?, day: Day) -> Bool {
  not wiring.is_broken(log, :cable(job.cable)) or (way is some(other) and other.works(log, day))
}

// Entry `at` disconnected something on the chain from `start`, which is still disconnected.
spec fn breaks_chain(log: [Entry], at: Int, start: Part?) -> Bool {
  start is some(first) and any part in chain(log, first) { is_standing_cut(log, at, part) }
}

spec fn blames_every_cut(symptom: Symptom, log: [Entry], start: Part?) -> Bool {
  if start is some(first) {
    every at in wiring.cuts_in_chain(log, first) { symptom.causes.has(at) }
  }
}

// The job was needed and couldn't run, and its causes are just the cuts that broke what it used.
pub spec fn is_explained_by(symptom: Symptom, log: [Entry]) -> Bool {
  symptom.job.is_needed_on(symptom.day)
    and not can_run(log, symptom.job, symptom.way, symptom.day)
    and not symptom.causes.is_empty()
    and blames_every_cut(symptom, log, Part.cable(symptom.job.cable))
    and blames_every_cut(symptom, log, symptom.way?.start())
    and every at in symptom.causes {
      breaks_chain(log, at, Part.cable(symptom.job.cable))
        or breaks_chain(log, at, symptom.way?.start())
    }
}

pub fn symptom_on(log: [Entry], day: Day, job: Job, way: Way?) -> Symptom? {
  claim (result is not none) == (job.is_needed_on(day) and not can_run(log, job, way, day))
  claim if result is some(symptom) {
    (symptom.day, symptom.job, symptom.way, symptom.log_size) == (day, job, way, log.size)
      and is_explained_by(symptom, log)
  }

  if not job.is_needed_on(day) or can_run(log, job, way, day) { return none }
  var causes = wiring.cuts_in_chain(log, :cable(job.cable))
  if way?.start() is some(start) {
    more = wiring.cuts_in_chain(log, start).filter(at => not causes.has(at))
    causes.append(more)
  }

  Symptom { day, job, way, log_size: log.size, causes }
}
