// The year as it's played: the technician's moves, and the working days that follow them.
import ../world/cables { Cable }
import ../world/calendar { Day, last_day, weeks_in_year }
import ../world/jobs { Job, jobs_of }
import ../world/people { Person }
import ./history { is_called_for, is_traceable, way_on }
import ./knowledge
import ./logbook { Entry, Move, Part }
import ./refusals { Refusal }
import ./symptoms { can_run, symptom_on }
import ./troubles { Ending, Outcome, Trouble }
import ./wiring
import ./workarounds { Way, Workaround, choose, knows_of, way_for }

pub type Game {
  pub readonly today: Day = 0,  // This day's work hasn't begun yet.
  pub readonly log: List<Entry> = [],
  pub readonly troubles: List<Trouble> = [],
  pub readonly workarounds: List<Workaround> = [],
  pub readonly last_runs: Map<Job, Day> = Map(),
  pub readonly last_traffic: Map<Cable, Day> = Map(),
}
  claim every entry in @log { entry.day <= @today }
  // Every complaint and silence comes from a real need, and can be traced to the log.
  claim every trouble in @troubles {
    trouble.symptom.day < @today and is_traceable(trouble.symptom, @log)
  }
  // A symptom names the workaround that was in force on its day.
  claim every trouble in @troubles {
    trouble.symptom.way == way_on(@workarounds, trouble.symptom.job, trouble.symptom.day)
  }
  claim every made in @workarounds { made.day < @today }
  // A workaround is only made for a broken job, is of that job's kind, and works on its day.
  claim every i in 0..@workarounds.size { is_called_for(@workarounds[i], @workarounds[..i], @log) }
  // Every workaround uses a person or a machine that its inventor knew at the time.
  claim every i in 0..@workarounds.size {
    knows_of(@workarounds[..i], @workarounds[i].job.person, @workarounds[i].way)
  }

// Nobody suffers on a day by which the technician had disconnected nothing.
pub proof fn harm_follows_a_cut(game: Game, trouble: Trouble) {
  require game.troubles.has(trouble)
  claim any entry in game.log {
    entry.move is :disconnect(_) and entry.day <= trouble.symptom.day
  }
}

pub fn Game.new() -> Game { Game {} }

pub fn Game.weeks_left(self) -> Int { weeks_in_year - @today / 7 }

pub fn Game.is_over(self) -> Bool { @weeks_left() <= 0 }

pub fn Game.way_for(self, job: Job) -> Way? { way_for(@workarounds, job) }

pub fn Game.can_run(self, job: Job) -> Bool { can_run(@log, job, @way_for(job)) }

pub fn Game.refusal(self, move: Move) -> Refusal? { refusals.refusal(@log, @today, move) }

// Returns the position of the job's trouble that hasn't ended, if it has one.
pub fn Game.open_trouble(self, job: Job) -> Size? {
  @troubles.find_last_where(trouble => trouble.symptom.job == job and trouble.ending is none)
}

// Makes a move, and lets the time that it takes go by. Returns false if the move is refused.
pub fn Game.play(edit self, move: Move) -> Bool {
  claim result == (old @refusal(move) is none)
  claim if not result { identical(self, old self) }

  // The log is only ever added to, and every move but a wait goes in it under its own date.
  claim if result and move != :wait {
    @log == old @log + [Entry { day: old @today, move }]
  } else {
    @log == old @log
  }

  if @refusal(move) is not none { return false }
  if move != :wait { @log.push(Entry { day: @today, move }) }
  for passed in 0..7 * move.weeks() {
    @pass_day(if passed == 0 and move is :visit(person) { person } else { none })
  }

  true
}

// Moves that are refused are skipped, since saved ones may come from two tabs at once.
pub fn replay(moves: [Move]) -> Game {
  // No save can hang or crash the game, whatever moves it holds.
  claim terminates
  claim never panics

  var game = Game()
  for move in moves { _ = game.play(move) }
  game
}

// The day's work has begun, and no move has been made since.
spec fn Game.is_during(self, day: Day) -> Bool {
  day == @today - 1 and every entry in @log { entry.day <= day }
}

spec fn Game.has_failed_on(self, job: Job, day: Day) -> Bool {
  any trouble in @troubles { trouble.symptom.job == job and trouble.symptom.day == day }
}

// Over tea, people own up to their troubles, and the technician owns up to any cut that's known to
// be theirs. Then the two look for a workaround together.
fn Game.have_tea(edit self, person: Person, day: Day) {
  proved require @is_during(day) and every trouble in @troubles { trouble.symptom.day < day }

  for job in jobs_of(person) {
    if not knowledge.is_known_broken(self, job) { continue }
    if @work_around(job, day) and @open_trouble(job) is some(at) { @end_trouble(at, day, :helped) }
  }
}

// Any tea comes before the day's work.
fn Game.pass_day(edit self, host: Person?) {
  day = @today
  @today += 1
  if host is some(person) { @have_tea(person, day) }
  if day > last_day { return }
  for done, job in Job.all {
    invariant every trouble in @troubles {
      trouble.symptom.day < day or Int(trouble.symptom.job) < done
    }

    if @open_trouble(job) is some(at) { @follow_up(at, day) }
    @attempt(job, day)
  }
}

// Runs the job if it's needed. Someone who is already waiting doesn't complain a second time.
fn Game.attempt(edit self, job: Job, day: Day) {
  proved require @is_during(day)
  spec is_news = job.is_needed_on(day) and not old @can_run(job) and old @open_trouble(job) is none
  claim @troubles.size == old @troubles.size + if is_news { 1 } else { 0 }
  claim if is_news {
    @troubles.last() is some(new)
      and (new.symptom.job, new.symptom.day, new.symptom.way) == (job, day, @way_for(job))
  }

  if not job.is_needed_on(day) or @open_trouble(job) is not none { return }
  if symptom_on(@log, day, job, @way_for(job)) is some(symptom) {
    @troubles.push(Trouble { symptom })
  } else {
    @record_run(job, day)
  }
}

// Someone who is waiting tries again each day, and looks for another way once their patience ends.
fn Game.follow_up(edit self, at: Size, day: Day) {
  require at < @troubles.size
  proved require @is_during(day) and not @has_failed_on(@troubles[at].symptom.job, day)

  job = @troubles[at].symptom.job
  if @can_run(job) {
    @end_trouble(at, day, :mended)
  } else if day >= @troubles[at].deadline() and @work_around(job, day) {
    @end_trouble(at, day, :coped)
  }
}

// Returns false if the job's person knows of no way that would work.
fn Game.work_around(edit self, job: Job, day: Day) -> Bool {
  proved require @is_during(day) and not @has_failed_on(job, day) and not @can_run(job)

  way = choose(@log, @workarounds, job) else return false
  @workarounds.push(Workaround { day, job, way })
  true
}

// The run that was missed is made up for, unless its moment has passed.
fn Game.end_trouble(edit self, at: Size, day: Day, outcome: Outcome) {
  require at < @troubles.size

  @troubles[at].ending = Ending { day, outcome }
  if day <= @troubles[at].deadline() { @record_run(@troubles[at].symptom.job, day) }
}

fn Game.record_run(edit self, job: Job, day: Day) {
  @last_runs[job] = day
  for part in @chain_in_use(job) {
    if part is :cable(cable) { @last_traffic[cable] = day }
  }
}

// People keep to a workaround for as long as it works, even once their own cable is mended.
pub fn Game.chain_in_use(self, job: Job) -> List<Part> {
  if @way_for(job) is some(way) and way.works(@log) {
    return wiring.chain(@log, way.start() else return [])
  }

  wiring.chain(@log, :cable(job.cable))
}
