// The terms in which claims speak of a given day of the past, by the dated lists that a Game keeps.
// Those for a Game as it stands are in game/terms.stet. None of this is ever run.
import ../world/calendar { Day, weeks_in_year }
import ../world/jobs { Job }
import ../world/people { Person }
import ./logbook { Entry }
import ./symptoms { Symptom, can_run, is_explained_by }
import ./troubles { Ending, Trouble }
import ./wiring { is_broken }
import ./workarounds { Way, Workaround, suits, way_for }

// Moves are made first thing in the morning, so this is the log as it stood all that day.
pub spec fn log_on(log: [Entry], day: Day) -> [Entry] { log.filter(entry => entry.day <= day) }

// This is the workaround that the job had by the end of that day.
pub spec fn way_on(workarounds: [Workaround], job: Job, day: Day) -> Way? {
  way_for(workarounds.filter(made => made.day <= day), job)
}

pub spec fn could_run_on(log: [Entry], workarounds: [Workaround], job: Job, day: Day) -> Bool {
  can_run(log_on(log, day), job, way_on(workarounds, job, day), day)
}

// The job's own chain was broken that day, and this person had taken it on by hand.
pub spec fn helper_on(log: [Entry], workarounds: [Workaround], job: Job, day: Day) -> Person? {
  if not is_broken(log_on(log, day), :cable(job.cable)) { return none }
  if way_on(workarounds, job, day) is some(:by_hand(helper)) { helper } else { none }
}

pub spec fn had_tea_on(log: [Entry], person: Person, day: Day) -> Bool {
  any entry in log { entry.day == day and entry.move == :visit(person) }
}

pub spec fn was_worked_around_on(workarounds: [Workaround], job: Job, day: Day) -> Bool {
  any made in workarounds { made.job == job and made.day == day and made.way is not none }
}

// The trouble had begun by the end of that day, and hadn't ended.
pub spec fn was_open_on(trouble: Trouble, day: Int) -> Bool {
  trouble.symptom.day <= day and if trouble.ending is some(ending) { day < ending.day }
}

// The symptom is explained by exactly the entries that are dated on or before its day.
pub spec fn is_traceable(symptom: Symptom, log: [Entry]) -> Bool {
  symptom.log_size <= log.size
    and is_explained_by(symptom, log[..symptom.log_size])
    and every at in 0..log.size { (at < symptom.log_size) == (log[at].day <= symptom.day) }
}

// On its day the job couldn't run, even by an earlier workaround, and this way could do it. Or
// else it had a workaround to hand back, and its own chain was whole.
pub spec fn is_called_for(made: Workaround, earlier: [Workaround], log: [Entry]) -> Bool {
  (then, before) = (log_on(log, made.day), way_for(earlier, made.job))
  if made.way is some(way) {
    not can_run(then, made.job, before, made.day)
      and suits(way, made.job)
      and way.works(then, made.day)
  } else {
    before is not none and not is_broken(then, :cable(made.job.cable))
  }
}

// The job's person had tea that day, or else had been waiting for a fortnight.
pub spec fn had_occasion(job: Job, day: Day, log: [Entry], troubles: [Trouble]) -> Bool {
  had_tea_on(log, job.person, day) or any trouble in troubles {
    trouble.symptom.job == job and day >= trouble.symptom.day + 14 and was_open_on(trouble, day - 1)
  }
}

// A trouble is mended only when its job runs, helped only over tea, and coped with only after the
// fortnight. The last two take a workaround of that day. If it takes an earlier helper's hands to
// run the job, the trouble counts as resumed and not as mended.
pub spec fn is_earned(
  ending: Ending,
  symptom: Symptom,
  log: [Entry],
  workarounds: [Workaround],
) -> Bool {
  (job, day) = (symptom.job, ending.day)
  symptom.day < day < 7 * weeks_in_year
    and could_run_on(log, workarounds, job, day)
    and was_worked_around_on(workarounds, job, day) == (ending.outcome is :helped | :coped)
    and (if ending.outcome == :mended { helper_on(log, workarounds, job, day) is none })
    and (if ending.outcome is :resumed(helper) { helper_on(log, workarounds, job, day) == helper })
    and (if ending.outcome == :helped { had_tea_on(log, job.person, day) })
    and (if ending.outcome == :coped { day >= symptom.day + 14 })
}

pub spec fn was_waited_for_on(troubles: [Trouble], job: Job, day: Day) -> Bool {
  any trouble in troubles { trouble.symptom.job == job and was_open_on(trouble, day) }
}
