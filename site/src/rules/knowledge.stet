// What the technician has found out. Until the year is over, the page shows no more than this,
// apart from notices, workarounds and friendships, which anyone can see.
import ../world/cables { Cable }
import ../world/calendar { Day }
import ../world/jobs { Job, jobs_of }
import ../world/people { Person }
import ./game { Game }
import ./symptoms { Symptom }
import ./troubles { Trouble }

pub fn has_visited(game: Game, person: Person) -> Bool {
  game.log.any(entry => entry.move == :visit(person))
}

pub fn has_traced(game: Game, cable: Cable) -> Bool {
  game.log.any(entry => entry.move == :trace(cable))
}

// Following a cable to someone's desk is as good a way to meet them as tea is.
pub fn has_met(game: Game, person: Person) -> Bool {
  claim result == any entry in game.log {
    entry.move == :visit(person)
      or any job: Job { job.person == person and entry.move == :trace(job.cable) }
  }

  has_visited(game, person) or jobs_of(person).any(job => has_traced(game, job.cable))
}

pub fn has_visited_after(game: Game, person: Person, day: Day) -> Bool {
  game.log.any(entry => entry.move == :visit(person) and entry.day > day)
}

// A complaint is heard at once, but a silence only by going upstairs to ask.
pub fn has_heard(game: Game, symptom: Symptom) -> Bool {
  not symptom.job.is_quiet()
    or has_visited_after(game, symptom.job.person, symptom.day)
    or game.is_over()
}

pub fn heard_troubles(game: Game) -> List<Trouble> {
  game.troubles.filter(trouble => has_heard(game, trouble.symptom))
}

pub fn knows_far_end(game: Game, cable: Cable) -> Bool {
  claim result
    == (game.today >= 364
      or (any entry in game.log { entry.move == :trace(cable) })
      or any trouble in heard_troubles(game) { trouble.symptom.job.cable == cable })

  game.is_over()
    or has_traced(game, cable)
    or game.troubles.any(
      trouble => trouble.symptom.job.cable == cable and has_heard(game, trouble.symptom)
    )
}

// People say what they do over tea, but they have no idea which cable it takes.
pub fn knows_job(game: Game, job: Job) -> Bool {
  has_visited(game, job.person) or knows_far_end(game, job.cable)
}

pub fn is_known_broken(game: Game, job: Job) -> Bool {
  knows_far_end(game, job.cable) and not game.can_run(job)
}

// A silence stays hidden until the year is over, unless there's a tea with its person among the
// entries that were made after the job failed. A complaint is never hidden.
pub proof fn silences_take_asking(game: Game, trouble: Trouble) {
  require game.troubles.has(trouble)

  spec symptom = trouble.symptom
  spec was_asked = any at in symptom.log_size..game.log.size {
    game.log[at].move == :visit(symptom.job.person)
  }

  claim has_visited_after(game, symptom.job.person, symptom.day) == was_asked
  claim heard_troubles(game).has(trouble)
    == (was_asked or not symptom.job.is_quiet() or game.today >= 364)
}

// Nothing is known of a job during the year unless the technician has traced its cable, had tea
// with its person or had a complaint about it.
pub proof fn knowledge_takes_work(game: Game, job: Job) {
  require game.today < 364 and every entry in game.log { entry.move != :trace(job.cable) }

  spec has_failed = any trouble in game.troubles { trouble.symptom.job == job }
  spec had_tea = any entry in game.log { entry.move == :visit(job.person) }
  claim if knows_far_end(game, job.cable) or is_known_broken(game, job) {
    has_failed and (had_tea or not job.is_quiet())
  }

  claim knows_job(game, job) == (had_tea or (has_failed and not job.is_quiet()))
}
