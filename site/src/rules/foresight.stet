// What a cut would stop, as far as the technician can tell before making it.
import ../world/cables { Cable }
import ../world/jobs { Job }
import ./game { Game }
import ./knowledge { knows_far_end }
import ./logbook { Part }
import ./wiring { is_broken }

// Only a job whose cable is known is said to stop. The other two lists are of what might, and
// neither depends on who's on an unknown cable, which would give that away.
pub data Foresight {
  stopped: List<Job>,
  doubtful: List<Job>,    // These would lose a workaround, and their own cables are unknown.
  untraced: List<Cable>,  // These would be broken, and their far ends are unknown.
}

pub fn Foresight.is_harmless(self) -> Bool {
  @stopped.is_empty() and @doubtful.is_empty() and @untraced.is_empty()
}

// Returns none if the cut can't be made.
pub fn foresee(game: Game, part: Part) -> Foresight? {
  after = try after_cut(game, part)
  Foresight {
    stopped: Job.all.filter(
      job => knows_far_end(game, job.cable) and game.can_run(job) and not after.can_run(job)
    ),
    doubtful: Job.all.filter(
      job => not knows_far_end(game, job.cable)
        and seen_workaround(game, job) is some(start)
        and breaks(game, after, start)
    ),
    untraced: Cable.all.filter(
      cable => cable.goes_upstairs()
        and not knows_far_end(game, cable)
        and breaks(game, after, :cable(cable))
    ),
  }
}

// The move is tried on a copy of the game.
fn after_cut(game: Game, part: Part) -> Game? {
  var after = copy game
  if after.play(:disconnect(part)) { after } else { none }
}

fn breaks(before: Game, after: Game, start: Part) -> Bool {
  not is_broken(before.log, start) and is_broken(after.log, start)
}

// Returns where the job's workaround comes into the basement, if the technician can see that.
fn seen_workaround(game: Game, job: Job) -> Part? {
  start = try game.way_for(job)?.start()
  if start is :cable(lent) and not knows_far_end(game, lent) { none } else { start }
}
