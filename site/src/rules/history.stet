// What has to be true of a year's history. The claims on Game are written in these terms, and none
// of this is ever run.
import ../world/calendar { Day }
import ../world/jobs { Job }
import ./logbook { Entry }
import ./symptoms { Symptom, can_run, is_explained_by }
import ./workarounds { Way, Workaround, suits, way_for }

// Moves are made first thing in the morning, so this is the log as it stood all that day.
pub spec fn log_on(log: [Entry], day: Day) -> [Entry] { log.filter(entry => entry.day <= day) }

// This is the workaround that the job had by the end of that day.
pub spec fn way_on(workarounds: [Workaround], job: Job, day: Day) -> Way? {
  way_for(workarounds.filter(made => made.day <= day), job)
}

// The symptom is explained by exactly the entries that are dated on or before its day.
pub spec fn is_traceable(symptom: Symptom, log: [Entry]) -> Bool {
  symptom.log_size <= log.size
    and is_explained_by(symptom, log[..symptom.log_size])
    and every at in 0..log.size { (at < symptom.log_size) == (log[at].day <= symptom.day) }
}

// On its day the job couldn't run, even by an earlier workaround, and this way could do it.
pub spec fn is_called_for(made: Workaround, earlier: [Workaround], log: [Entry]) -> Bool {
  not can_run(log_on(log, made.day), made.job, way_for(earlier, made.job))
    and suits(made.way, made.job)
    and made.way.works(log_on(log, made.day))
}
