// What a cut would stop, as far as the technician can tell before making it.
import ../world/cables { Cable }
import ../world/jobs { Job }
import ./game { Game }
import ./knowledge { knows_far_end }
import ./logbook { Part }
import ./wiring { breaks_its_chains, chain, cut_by, is_broken, spared }

// Only a job whose cable is known is said to stop. The other two lists are of what might, and
// neither depends on who's on an unknown cable, which would give that away.
pub data Foresight {
  stopped: List<Job>,
  doubtful: List<Job>,    // These would lose a workaround, and their own cables are unknown.
  untraced: List<Cable>,  // These would be broken, and their far ends are unknown.
}

pub fn Foresight.is_harmless(self) -> Bool {
  @stopped.is_empty() and @doubtful.is_empty() and @untraced.is_empty()
}

// The chain from `start` is whole, and has this part on it.
spec fn hangs_on(game: Game, start: Part, part: Part) -> Bool {
  not is_broken(game.log, start) and chain(game.log, start).has(part)
}

// The job can run today, and each way in which it can needs this part. Help by hand needs none.
spec fn would_stop(game: Game, job: Job, part: Part) -> Bool {
  own = Part.cable(job.cable)
  game.can_run(job)
    and (is_broken(game.log, own) or hangs_on(game, own, part))
    and if game.way_for(job) is some(way) and way.works(game.log, game.today) {
      way.start() is some(start) and hangs_on(game, start, part)
    }
}

// Returns none if the cut can't be made.
pub fn foresee(game: Game, part: Part) -> Foresight? {
  claim (result is none)
    == (game.today >= 364
      or cut_by(game.log, part) is not none
      or (part is :machine(machine) and spared(game.log) == machine))

  // The jobs that are said to stop are just the known ones that would, once each and in turn.
  claim if result is some(sight) {
    sight.stopped
      == Job.all.filter(job => knows_far_end(game, job.cable) and would_stop(game, job, part))
  }

  // No cut that would stop a job is called harmless, whatever the technician knows.
  claim if result is some(sight) and sight.is_harmless() {
    every job: Job { not would_stop(game, job, part) }
  }

  // Each job that would stop is listed, or else the cable that it runs by is.
  claim every job: Job {
    if result is some(sight) and would_stop(game, job, part) {
      sight.stopped.has(job)
        or sight.doubtful.has(job)
        or sight.untraced.has(job.cable)
        or (game.way_for(job) is some(:borrow(lender)) and sight.untraced.has(lender.cable))
    }
  }

  // What's in doubt depends only on what can be seen, and never on whose an unknown cable is.
  claim every cable: Cable {
    if result is some(sight) {
      sight.untraced.has(cable)
        == (cable.serves is none
          and not knows_far_end(game, cable)
          and hangs_on(game, :cable(cable), part))
    }
  }

  claim every job: Job {
    if result is some(sight) {
      sight.doubtful.has(job)
        == (not knows_far_end(game, job.cable) and match game.way_for(job) {
          some(:lead(machine)) => hangs_on(game, :machine(machine), part)
          some(:borrow(lender)) =>
            knows_far_end(game, lender.cable) and hangs_on(game, :cable(lender.cable), part)
          else => false
        })
    }
  }

  after = try after_cut(game, part)
  prove every start: Part { breaks(game, after, start) == hangs_on(game, start, part) }
  prove every job: Job {
    is_stopped(game, after, job) == (knows_far_end(game, job.cable) and would_stop(game, job, part))
  }

  proof filter_same(
    Job.all,
    job => is_stopped(game, after, job),
    job => knows_far_end(game, job.cable) and would_stop(game, job, part),
  )
  sight = Foresight {
    stopped: Job.all.filter(job => is_stopped(game, after, job)),
    doubtful: Job.all.filter(job => is_doubtful(game, after, job)),
    untraced: Cable.all.filter(cable => is_untraced(game, after, cable)),
  }

  prove every job: Job { sight.stopped.has(job) == is_stopped(game, after, job) }
  prove every job: Job { sight.doubtful.has(job) == is_doubtful(game, after, job) }
  prove every cable: Cable { sight.untraced.has(cable) == is_untraced(game, after, cable) }
  sight
}

fn is_stopped(game: Game, after: Game, job: Job) -> Bool {
  knows_far_end(game, job.cable) and game.can_run(job) and not after.can_run(job)
}

fn is_doubtful(game: Game, after: Game, job: Job) -> Bool {
  not knows_far_end(game, job.cable)
    and seen_workaround(game, job) is some(start)
    and breaks(game, after, start)
}

fn is_untraced(game: Game, after: Game, cable: Cable) -> Bool {
  cable.goes_upstairs() and not knows_far_end(game, cable) and breaks(game, after, :cable(cable))
}

// The move is tried on a copy of the game.
fn after_cut(game: Game, part: Part) -> Game? {
  claim (result is none) == (game.refusal(:disconnect(part)) is not none)
  claim every start: Part {
    if result is some(cut) {
      is_broken(cut.log, start) == (is_broken(game.log, start) or hangs_on(game, start, part))
    }
  }

  claim every job: Job {
    if result is some(cut) {
      would_stop(game, job, part) == (game.can_run(job) and not cut.can_run(job))
    }
  }

  var after = copy game
  if not after.play(:disconnect(part)) { return none }
  prove every start: Part {
    is_broken(after.log, start) == (is_broken(game.log, start) or hangs_on(game, start, part))
  } by {
    breaks_its_chains(game.log, after.log, game.today, part, start)
  }

  after
}

fn breaks(before: Game, after: Game, start: Part) -> Bool {
  not is_broken(before.log, start) and is_broken(after.log, start)
}

// Returns where the job's workaround comes into the basement, if the technician can see that.
fn seen_workaround(game: Game, job: Job) -> Part? {
  start = try game.way_for(job)?.start()
  if start is :cable(lent) and not knows_far_end(game, lent) { none } else { start }
}
