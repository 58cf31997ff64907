// The year as it's played: the technician's moves, and the working days that follow them.
import ../world/cables { Cable }
import ../world/calendar { Day, last_day, weeks_in_year }
import ../world/jobs { Job, jobs_of, kinds_differ }
import ../world/people { Person }
import ./history {
  changes_one_job, could_run_on, had_occasion, had_tea_on, helper_on, is_called_for, is_earned,
  is_traceable, log_on, was_waited_for_on, was_worked_around_on, way_on,
}
import ./knowledge
import ./logbook { Entry, Move, Part }
import ./refusals { Refusal }
import ./symptoms { can_run, symptom_on }
import ./troubles { Ending, Outcome, Trouble }
import ./wiring
import ./workarounds {
  Way, Workaround, choices_remain, choose, is_free, knowledge_only_grows, knows_of, taken_by,
  way_for, would_serve,
}

part mid_day

pub type Game {
  pub readonly today: Day = 0,  // This day's work hasn't begun yet.
  pub readonly log: List<Entry> = [],
  pub readonly troubles: List<Trouble> = [],
  pub readonly workarounds: List<Workaround> = [],
  pub readonly last_runs: Map<Job, Day> = Map(),
  pub readonly last_traffic: Map<Cable, Day> = Map(),
}
  claim every entry in @log { entry.day <= @today }
  claim wiring.is_sound(@log)
  // Every complaint and silence comes from a real need, and can be traced to the log.
  claim every trouble in @troubles {
    trouble.symptom.day < @today and is_traceable(trouble.symptom, @log)
  }
  // A symptom names the workaround that was in force on its day.
  claim every trouble in @troubles {
    trouble.symptom.way == way_on(@workarounds, trouble.symptom.job, trouble.symptom.day)
  }
  // A trouble only ends in the way that its outcome says.
  claim every trouble in @troubles {
    if trouble.ending is some(ending) {
      ending.day < @today and is_earned(ending, trouble.symptom, @log, @workarounds)
    }
  }
  // Someone who's already waiting doesn't complain again.
  claim every later in 0..@troubles.size {
    every earlier in 0..later {
      if @troubles[earlier].symptom.job == @troubles[later].symptom.job {
        @troubles[earlier].ending is some(ending) and ending.day < @troubles[later].symptom.day
      }
    }
  }
  // Nobody looks for a workaround except over tea, or after waiting for a fortnight.
  claim every made in @workarounds {
    made.day < @today and had_occasion(made.job, made.day, @log, @troubles)
  }
  // Nothing is handed back except over tea.
  claim every made in @workarounds {
    if made.way is none { had_tea_on(@log, made.job.person, made.day) }
  }
  // A workaround is only made for a broken job, is of that job's kind, and works on its day. It's
  // only handed back when the job's own chain is whole.
  claim every i in 0..@workarounds.size { is_called_for(@workarounds[i], @workarounds[..i], @log) }
  // Every workaround uses a person or a machine that its inventor knew at the time.
  claim every i in 0..@workarounds.size {
    if @workarounds[i].way is some(way) {
      knows_of(@workarounds[..i], @workarounds[i].job.person, way)
    }
  }
  // No colleague ever holds two jobs, and no cable is ever lent to two.
  claim every job: Job {
    every other: Job {
      if job != other and way_for(@workarounds, job) is some(:by_hand(_) | :borrow(_)) {
        way_for(@workarounds, other) != way_for(@workarounds, job)
      }
    }
  }

// Nobody suffers on a day by which the technician had disconnected nothing.
pub proof fn harm_follows_a_cut(game: Game, trouble: Trouble) {
  require game.troubles.has(trouble)
  claim any entry in game.log {
    entry.move is :disconnect(_) and entry.day <= trouble.symptom.day
  }
}

// Nobody takes on a job by hand in their busy month.
pub proof fn the_busy_are_never_asked(game: Game, at: Size, helper: Person) {
  require at < game.workarounds.size and game.workarounds[at].way == :by_hand(helper)
  claim not helper.is_busy_on(game.workarounds[at].day)
}

// If a job is needed while it rests on a busy helper, somebody goes without.
pub proof fn the_busy_never_help(game: Game, job: Job, day: Day, helper: Person) {
  require game.has_missed_nothing() and day < game.today and job.is_needed_on(day)
  require helper_on(game.log, game.workarounds, job, day) == helper and helper.is_busy_on(day)
  claim was_waited_for_on(game.troubles, job, day)
}

// Help by hand only fails in the helper's month, and the blame then lies on the job's own chain.
pub proof fn a_busy_month_traces_to_a_cut(game: Game, trouble: Trouble, helper: Person) {
  require game.troubles.has(trouble) and trouble.symptom.way == :by_hand(helper)

  spec symptom = trouble.symptom
  spec log = game.log[..symptom.log_size]
  claim helper.is_busy_on(symptom.day) and not symptom.causes.is_empty()
  claim every at in symptom.causes {
    any part in wiring.chain(log, :cable(symptom.job.cable)) {
      wiring.is_standing_cut(log, at, part)
    }
  }
}

pub fn Game.new() -> Game { Game {} }

pub fn Game.weeks_left(self) -> Int { weeks_in_year - @today / 7 }

pub fn Game.is_over(self) -> Bool { @weeks_left() <= 0 }

pub fn Game.way_for(self, job: Job) -> Way? { way_for(@workarounds, job) }

// Returns the job that this person is doing by hand, even if they're too busy for it just now.
pub fn Game.job_held_by(self, helper: Person) -> Job? { taken_by(@workarounds, :by_hand(helper)) }

pub fn Game.can_run(self, job: Job) -> Bool { @can_run_on(job, @today) }

// Once a day's work has begun, `today` is already the next, which may be in another month.
pub fn Game.can_run_on(self, job: Job, day: Day) -> Bool { can_run(@log, job, @way_for(job), day) }

fn Game.has_own_chain(self, job: Job) -> Bool { not wiring.is_broken(@log, :cable(job.cable)) }

pub fn Game.refusal(self, move: Move) -> Refusal? { refusals.refusal(@log, @today, move) }

// Returns the position of the job's trouble that hasn't ended, if it has one.
pub fn Game.open_trouble(self, job: Job) -> Size? {
  claim if result is some(at) { at < @troubles.size }
  claim every at, trouble in @troubles {
    (result == at) == (trouble.symptom.job == job and trouble.ending is none)
  }

  @troubles.find_last_where(trouble => trouble.symptom.job == job and trouble.ending is none)
}

// If the job could run that day, nobody was left waiting for it, and if it was needed and couldn't,
// somebody was.
pub spec fn Game.was_settled(self, job: Job, day: Day) -> Bool {
  if could_run_on(@log, @workarounds, job, day) {
    not was_waited_for_on(@troubles, job, day)
  } else {
    was_waited_for_on(@troubles, job, day) or not job.is_needed_on(day)
  }
}

// This isn't a claim on Game, since it doesn't hold partway through a day.
pub spec fn Game.has_missed_nothing(self) -> Bool {
  every job: Job {
    every day: Day {
      if day < @today and day <= last_day { @was_settled(job, day) }
    }
  }
}

// The job is broken, and its person knows of a way that's free and would work.
spec fn Game.could_work_around(self, job: Job, day: Day) -> Bool {
  not @can_run_on(job, day) and choose(@log, @workarounds, job, day) is not none
}

// Every way that they knew of by the time of `earlier`, and that works that day, is taken.
spec fn Game.has_no_way(self, job: Job, earlier: [Workaround], day: Day) -> Bool {
  every way: Way {
    not (would_serve(@log, earlier, job, way, day) and is_free(@workarounds, way))
  }
}

// The technician has traced the job's cable, or else its person has a failure to tell of.
spec fn Game.comes_up_at_tea(self, job: Job) -> Bool {
  knowledge.has_traced(self, job.cable) or any trouble in @troubles { trouble.symptom.job == job }
}

spec fn Game.was_helped_with(self, job: Job, day: Day) -> Bool {
  was_worked_around_on(@workarounds, job, day)
    and every trouble in @troubles { trouble.symptom.job != job or trouble.ending is not none }
}

// Someone is still waiting for the job, and by that day had been for a fortnight.
spec fn Game.is_overdue(self, job: Job, day: Int) -> Bool {
  any trouble in @troubles {
    trouble.symptom.job == job and trouble.ending is none and trouble.symptom.day + 14 <= day
  }
}

// Makes a move, and lets the time that it takes go by. Returns false if the move is refused.
pub fn Game.play(edit self, move: Move) -> Bool {
  claim result == (old @refusal(move) is none)
  claim if not result { identical(self, old self) }
  claim if result { @today == old @today + 7 * move.weeks() }
  claim if move.weeks() == 0 { @workarounds == old @workarounds }
  claim if old @has_missed_nothing() { @has_missed_nothing() }

  // The log is only ever added to, and every move but a wait goes in it under its own date.
  claim if result and move != :wait {
    @log == old @log + [Entry { day: old @today, move }]
  } else {
    @log == old @log
  }

  // A tea finds a way for each broken job of theirs that has ever failed or been traced, if they
  // know of one.
  claim every job: Job {
    if result
        and move == :visit(job.person)
        and old @comes_up_at_tea(job)
        and not can_run(@log, job, old @way_for(job), old @today)
        and choose(@log, old @workarounds, job, old @today) is not none {
      was_worked_around_on(@workarounds, job, old @today)
    }
  }

  // A tea leaves no workaround on a job of theirs whose own chain is whole.
  claim every job: Job {
    if result and move == :visit(job.person) and @has_own_chain(job) { @way_for(job) is none }
  }

  // Nobody waits beyond the fortnight who knew, when the move began, of a way that's free and
  // works.
  claim every job: Job {
    if old @today <= min(@today - 1, last_day) and @is_overdue(job, min(@today - 1, last_day)) {
      @has_no_way(job, old @workarounds, min(@today - 1, last_day))
    }
  }

  if @refusal(move) is not none { return false }
  if move != :wait {
    entry = Entry { day: @today, move }
    @log.push(entry)
    proof refusals.keeps_basement_sound(old @log, @log, entry)
  }

  spec start = self
  for passed in 0..7 * move.weeks() {
    invariant every made in old @workarounds { @workarounds.has(made) }
    invariant passed > 0 or identical(self, start)
    invariant every job: Job {
      if passed > 0
          and move == :visit(job.person)
          and start.comes_up_at_tea(job)
          and start.could_work_around(job, old @today) {
        was_worked_around_on(@workarounds, job, old @today)
      }
    }

    invariant every job: Job {
      if old @today <= min(@today - 1, last_day) and @is_overdue(job, min(@today - 1, last_day)) {
        @has_no_way(job, old @workarounds, min(@today - 1, last_day))
      }
    }

    invariant every job: Job {
      if passed > 0 and move == :visit(job.person) and @has_own_chain(job) { @way_for(job) is none }
    }

    invariant @today == old @today + passed
    invariant if old @has_missed_nothing() { @has_missed_nothing() }

    prove every job: Job {
      every way: Way {
        if knows_of(old @workarounds, job.person, way) { knows_of(@workarounds, job.person, way) }
      }
    } by {
      knowledge_only_grows(old @workarounds, @workarounds, job.person)
    }

    @pass_day(if passed == 0 and move is :visit(person) { person } else { none })
  }

  true
}

// Moves that are refused are skipped, since saved ones may come from two tabs at once.
pub fn replay(moves: [Move]) -> Game {
  claim result.has_missed_nothing()

  // No save can hang or crash the game, whatever moves it holds.
  claim terminates
  claim never panics

  var game = Game()
  for move in moves { _ = game.play(move) }
  game
}

// Over tea, each job of theirs whose own chain is whole drops its workaround.
fn Game.hand_back(edit self, person: Person, day: Day) {
  proved require @is_during(day) and had_tea_on(@log, person, day)
  proved require every job: Job { @awaits_turn(job, day) }
  claim (@today, @log, @troubles) == old (@today, @log, @troubles)
  claim every job: Job { @awaits_turn(job, day) }
  claim @keeps_the_past(old self, day) and @is_no_worse_than(old self, day)
  claim every job: Job {
    @way_for(job)
      == if job.person == person and @has_own_chain(job) { none } else { old @way_for(job) }
  }

  claim every job: Job {
    if old @could_work_around(job, day) { @could_work_around(job, day) }
  } by {
    choices_remain(@log, old @workarounds, @workarounds, job, day)
  }

  for done, job in Job.all {
    invariant (@today, @log, @troubles) == old (@today, @log, @troubles)
    invariant every other: Job { @awaits_turn(other, day) }
    invariant @keeps_the_past(old self, day) and @is_no_worse_than(old self, day)
    invariant every other: Job {
      @way_for(other)
        == if Int(other) < done and other.person == person and @has_own_chain(other) {
          none
        } else {
          old @way_for(other)
        }
    }

    if job.person == person and @has_own_chain(job) and @way_for(job) is not none {
      @drop_way(job, day)
    }
  }
}

fn Game.drop_way(edit self, job: Job, day: Day) {
  proved require @is_during(day) and had_tea_on(@log, job.person, day)
  proved require @has_own_chain(job) and @way_for(job) is not none
  proved require every other: Job { @awaits_turn(other, day) }
  claim (@today, @log, @troubles) == old (@today, @log, @troubles)
  claim every other: Job { @awaits_turn(other, day) }
  claim @keeps_the_past(old self, day) and @is_no_worse_than(old self, day)
  claim every other: Job {
    @way_for(other) == if other == job { none } else { old @way_for(other) }
  }

  proof day_is_current(self, day)
  made = Workaround { day, job, way: none }
  @workarounds.push(made)
  proof changes_one_job(old @workarounds, @workarounds, made)
  proof endings_stay_earned(old self, @workarounds, made)
}

// Over tea, people own up to their troubles, and the technician owns up to any cut that's known to
// be theirs. Then the two look for a workaround together.
fn Game.look_for_ways(edit self, person: Person, day: Day) {
  proved require @is_during(day) and had_tea_on(@log, person, day)
  proved require every job: Job { @awaits_turn(job, day) }
  claim (@today, @log) == old (@today, @log) and every job: Job { @awaits_turn(job, day) }
  claim @keeps_the_past(old self, day)
  claim @is_no_worse_than(old self, day)

  // Each job of theirs that's known to be broken gets a workaround, if they know of one.
  claim every job in jobs_of(person) {
    if knowledge.knows_far_end(old self, job.cable) and old @could_work_around(job, day) {
      @was_helped_with(job, day)
    }
  }

  // They never leave the table knowing of a way for such a job, however they came to hear of it.
  claim every job in jobs_of(person) {
    not (knowledge.knows_far_end(self, job.cable) and @could_work_around(job, day))
  }

  // No other job gets a workaround, since that would give away whose a cable is.
  claim every made in @workarounds {
    (old @workarounds).has(made)
      or (made.job.person == person and knowledge.knows_far_end(old self, made.job.cable))
  }

  // A friend who's made over one job may open a way for a job that had none.
  var unsolved = jobs_of(person)
  while unsolved.find_where(job => @can_help_with(job, day)) is some(at) {
    invariant (@today, @log) == old (@today, @log)
    invariant every cable: Cable {
      knowledge.knows_far_end(self, cable) == knowledge.knows_far_end(old self, cable)
    }

    invariant every other in jobs_of(person) {
      if knowledge.knows_far_end(old self, other.cable) and old @could_work_around(other, day) {
        @was_helped_with(other, day) or @could_work_around(other, day)
      }
    }

    invariant every job in unsolved { job.person == person }
    invariant every job in jobs_of(person) { unsolved.has(job) or @can_run_on(job, day) }

    @talk_over(unsolved.remove(at), day)
  }
}

fn Game.can_help_with(self, job: Job, day: Day) -> Bool {
  knowledge.knows_far_end(self, job.cable)
    and not @can_run_on(job, day)
    and choose(@log, @workarounds, job, day) is not none
}

fn Game.talk_over(edit self, job: Job, day: Day) {
  proved require @is_during(day)
    and had_tea_on(@log, job.person, day)
    and @could_work_around(job, day)
  proved require every other: Job { @awaits_turn(other, day) }
  claim (@today, @log) == old (@today, @log) and every other: Job { @awaits_turn(other, day) }
  claim @keeps_the_past(old self, day)
  claim every cable: Cable {
    knowledge.knows_far_end(self, cable) == knowledge.knows_far_end(old self, cable)
  }

  claim @was_helped_with(job, day)
  claim @is_no_worse_than(old self, day)
  claim every other: Job {
    @can_run_on(other, day) == (other == job or old @can_run_on(other, day))
  }

  claim every made in @workarounds { (old @workarounds).has(made) or made.job == job }
  claim every other: Job {
    if other != job and other.person == job.person and old @could_work_around(other, day) {
      @could_work_around(other, day)
    }
  }

  claim every other: Job {
    if old @was_helped_with(other, day) { @was_helped_with(other, day) }
  }

  proof kinds_differ(job)
  if @work_around(job, day) and @open_trouble(job) is some(at) { @end_trouble(at, day, :helped) }
}

// Any tea comes before the day's work.
fn Game.pass_day(edit self, host: Person?) {
  proved require @weeks_left() >= 0
  proved require if host is some(person) { not @is_over() and had_tea_on(@log, person, @today) }
  claim @today == old @today + 1 and @log == old @log
  claim if old @has_missed_nothing() { @has_missed_nothing() }
  claim every made in old @workarounds { @workarounds.has(made) }
  claim every job: Job {
    if host == job.person and old @comes_up_at_tea(job) and old @could_work_around(job, @today) {
      was_worked_around_on(@workarounds, job, old @today)
    }
  }

  claim every job: Job {
    if @has_own_chain(job) and (host == job.person or old @way_for(job) is none) {
      @way_for(job) is none
    }
  }

  // Nobody works on the weekend that ends the last week.
  claim if old @today > last_day {
    host is not none or (@troubles, @workarounds) == old (@troubles, @workarounds)
  } else {
    every job: Job {
      if @is_overdue(job, old @today) { @has_no_way(job, old @workarounds, old @today) }
    }
  }

  day = @today
  @today += 1
  prove every job: Job {
    if host == job.person and old @comes_up_at_tea(job) {
      jobs_of(job.person).has(job) and knowledge.knows_far_end(self, job.cable)
    }
  }

  prove every job: Job {
    @could_work_around(job, day) == old @could_work_around(job, day)
  }

  if host is some(person) {
    @hand_back(person, day)
    prove every job: Job {
      if job.person == person and old @comes_up_at_tea(job) {
        knowledge.knows_far_end(self, job.cable)
      }
    }

    @look_for_ways(person, day)
    prove every job in jobs_of(person) {
      if old @comes_up_at_tea(job) and old @could_work_around(job, day) {
        @was_helped_with(job, day)
      }
    }

    prove every job: Job { job.person != person or jobs_of(person).has(job) }
  }

  if day > last_day { return }
  spec after_tea = self
  for done, job in Job.all {
    invariant every other: Job { Int(other) < done or @awaits_turn(other, day) }
    invariant every other: Job { Int(other) >= done or @was_settled(other, day) }
    invariant @keeps_the_past(old self, day)
    invariant @is_no_worse_than(after_tea, day)
    invariant every other: Job {
      if Int(other) < done and @is_overdue(other, day) { @has_no_way(other, old @workarounds, day) }
    }

    @follow_up(job, day)
    proof knowledge_only_grows(old @workarounds, @workarounds, job.person)
    @attempt(job, day)
  }
}

// Runs the job if it's needed. Someone who is already waiting doesn't complain a second time.
fn Game.attempt(edit self, job: Job, day: Day) {
  proved require @is_during(day)
  proved require @open_trouble(job) is none or not @can_run_on(job, day)
  claim @was_settled(job, day) and @workarounds == old @workarounds
  claim @is_no_worse_than(old self, day)
  claim @unsettles_only(old self, job, day)

  spec is_news =
    job.is_needed_on(day) and not old @can_run_on(job, day) and old @open_trouble(job) is none
  claim @troubles.size == old @troubles.size + if is_news { 1 } else { 0 }
  claim if is_news {
    @troubles.last() is some(new)
      and (new.symptom.job, new.symptom.day, new.symptom.way) == (job, day, @way_for(job))
  }

  proof day_is_current(self, day)
  if not job.is_needed_on(day) or @open_trouble(job) is not none { return }
  if symptom_on(@log, day, job, @way_for(job)) is some(symptom) {
    @troubles.push(Trouble { symptom })
  } else {
    @record_run(job, day)
  }
}

// Someone who is waiting tries again each day, and looks for another way once their patience ends.
fn Game.follow_up(edit self, job: Job, day: Day) {
  proved require @is_during(day) and @awaits_turn(job, day)
  claim @open_trouble(job) is none or not @can_run_on(job, day)
  claim @is_no_worse_than(old self, day)
  claim if @open_trouble(job) is some(at) and day >= @troubles[at].symptom.day + 14 {
    not @could_work_around(job, day)
  }

  claim @frees_nothing_that_works(old self, day)
  claim (@today, @log) == old (@today, @log) and @unsettles_only(old self, job, day)
  claim every other: Job {
    if old @awaits_turn(other, day) { @awaits_turn(other, day) }
  }

  at = @open_trouble(job) else return
  if @can_run_on(job, day) {
    @end_trouble(at, day, @recovery(job))
  } else if day >= @troubles[at].deadline() and @work_around(job, day) {
    @end_trouble(at, day, :coped)
  }
}

// Says why a job can run again, when nobody has found it a new way.
fn Game.recovery(self, job: Job) -> Outcome {
  if @way_for(job) is some(:by_hand(helper)) and not @has_own_chain(job) {
    :resumed(helper)
  } else {
    :mended
  }
}

// Returns false if the job's person knows of no way that's free and would work.
fn Game.work_around(edit self, job: Job, day: Day) -> Bool {
  proved require @is_during(day) and not @has_failed_on(job, day) and not @can_run_on(job, day)
  proved require had_occasion(job, day, @log, @troubles)
  claim identical(self, Game { ..old self, workarounds: @workarounds })
  claim @unsettles_only(old self, job, day) and @is_no_worse_than(old self, day)
  claim if choose(@log, old @workarounds, job, day) is some(way) {
    result and @workarounds == old @workarounds + [Workaround { day, job, way }]
  } else {
    not result and @workarounds == old @workarounds
  }

  claim if result {
    could_run_on(@log, @workarounds, job, day) and was_worked_around_on(@workarounds, job, day)
  }

  claim every other: Job {
    if other.cable.kind() != job.cable.kind() and old @could_work_around(other, day) {
      @could_work_around(other, day)
    }
  } by {
    choices_remain(@log, old @workarounds, @workarounds, other, day)
  }

  claim @frees_nothing_that_works(old self, day)

  way = choose(@log, @workarounds, job, day) else return false
  made = Workaround { day, job, way }
  prove log_on(@log, day) == @log
  prove is_called_for(made, @workarounds, @log)
  prove way is :lead(_) or every other: Job { @way_for(other) != way }
  @workarounds.push(made)
  proof changes_one_job(old @workarounds, @workarounds, made)
  proof endings_stay_earned(old self, @workarounds, made)
  prove every other: Way {
    if other.works(@log, day) and taken_by(old @workarounds, other) is some(holder) {
      holder != job and way_for(@workarounds, holder) == other
    }
  }

  proof day_is_current(self, day)
  true
}

// The run that was missed is made up for, unless its moment has passed.
fn Game.end_trouble(edit self, at: Size, day: Day, outcome: Outcome) {
  require at < @troubles.size
  proved require @is_during(day) and @troubles[at].ending is none
  proved require is_earned(Ending { day, outcome }, @troubles[at].symptom, @log, @workarounds)
  claim @workarounds == old @workarounds
  claim @unsettles_only(old self, old @troubles[at].symptom.job, day)
  claim @is_no_worse_than(old self, day)
  claim every trouble in @troubles {
    trouble.symptom.job != old @troubles[at].symptom.job or trouble.ending is not none
  }

  claim every other: Job {
    if old @awaits_turn(other, day) or (other == old @troubles[at].symptom.job) {
      @awaits_turn(other, day)
    }
  }

  @troubles[at].ending = Ending { day, outcome }
  if day <= @troubles[at].deadline() { @record_run(@troubles[at].symptom.job, day) }
}

fn Game.record_run(edit self, job: Job, day: Day) {
  @last_runs[job] = day
  for part in @chain_in_use(job, day) {
    if part is :cable(cable) { @last_traffic[cable] = day }
  }
}

// Until it's handed back, people use a workaround that works, even once their own cable is mended.
pub fn Game.chain_in_use(self, job: Job, day: Day) -> List<Part> {
  if @way_for(job) is some(way) and way.works(@log, day) {
    return wiring.chain(@log, way.start() else return [])
  }

  wiring.chain(@log, :cable(job.cable))
}
