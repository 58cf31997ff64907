// A plain model of the whole year. It shares only types and the tables in world/ with the game. The
// game works feelings and knowledge out from dates, so this notes them down as they happen.
import ../world/cables { Cable }
import ../world/calendar { Day }
import ../world/jobs { Job }
import ../world/machines { Machine }
import ../world/people { Person, are_acquainted, knows_machine }
import ./farewell { Regard }
import ./foresight { Foresight }
import ./logbook { Entry, Move, Part }
import ./plain_basement { PlainBasement, busy_months, month_and_date }
import ./quota { Quota }
import ./symptoms { Symptom }
import ./troubles { Ending, Outcome, Trouble }
import ./workarounds { Way, Workaround }

pub fn is_due(job: Job, day: Day) -> Bool {
  (month, date) = month_and_date(day)
  (weekday, nth) = (day % 7, (date + 6) / 7)
  match job.schedule {
    :weekdays => weekday < 5
    :weekly(its_day) => weekday == Int(its_day)
    :monthly(its_nth, its_day) => nth == its_nth and weekday == Int(its_day)
    :yearly(its_nth, its_day, its_month) =>
      nth == its_nth and weekday == Int(its_day) and month == Int(its_month) + 1
  }
}

pub data PlainYear {
  today: Day = 0,
  basement: PlainBasement = PlainBasement {},
  log: List<Entry> = [],
  troubles: List<Trouble> = [],
  workarounds: List<Workaround> = [],
  last_runs: Map<Job, Day> = Map(),
  last_traffic: Map<Cable, Day> = Map(),
  habits: Map<Job, Way> = Map(),
  taken: Set<Way> = Set(),
  introduced: Set<(Person, Person)> = Set(),
  met: Set<Person> = Set(),
  traced: Set<Cable> = Set(),
  known_cables: Set<Cable> = Set(),
  told_jobs: Set<Job> = Set(),
  promised: Set<Job> = Set(),
  failures: Map<Job, Size> = Map(),
  // These hold positions in `troubles`.
  waiting: Map<Job, Size> = Map(),
  unspoken: Set<Size> = Set(),
  late: Set<Size> = Set(),
  grudges: Set<Size> = Set(),
}

// A move is allowed if there's time for it, it does something, and it leaves a sound basement.
pub fn PlainYear.allows(self, move: Move) -> Bool {
  if @today == 364 or @today + days_for(move) > 364 { return false }
  match move {
    :visit(_) | :wait => true
    :trace(cable) => cable.serves is none and not @traced.has(cable)
    :reroute(cable, machine)
      if @basement.is_off(machine) or @basement.plugs.get(cable) == machine => false
    else => {
      var after = copy @basement
      after.apply(@log.size, move)
      after != @basement
        and Machine.all.all(machine => after.plugs_fit(machine))
        and not (after.sheet is some(covered) and after.is_off(covered))
    }
  }
}

fn days_for(move: Move) -> Int {
  match move {
    :trace(_) | :reroute(_, _) => 14
    :visit(_) | :wait => 7
    else => 0
  }
}

pub fn PlainYear.play(edit self, move: Move) -> Bool {
  if not @allows(move) { return false }
  @basement.apply(@log.size, move)
  if move != :wait { @log.push(Entry { day: @today, move }) }
  if move is :visit(person) { @have_tea(person) }
  for job in Job.all {
    if move == :visit(job.person) or move == :trace(job.cable) { @met.add(job.person) }
  }

  if move is :trace(cable) {
    @traced.add(cable)
    @known_cables.add(cable)
  }

  for _ in 0..days_for(move) {
    if @today <= 361 {
      for job in Job.all { @work_at(job) }
    }

    for job in Job.all {
      if @promised.has(job) and not @is_down(job) { _ = @promised.swap_remove(job) }
    }

    @today += 1
  }

  if @today == 364 {
    @unspoken = Set()
    @known_cables = Set.of(Cable.all)
  }

  true
}

// Going round once for each of their jobs is enough for every new friend to be asked.
pub fn PlainYear.have_tea(edit self, person: Person) {
  theirs = Job.all.filter(job => job.person == person)
  for job in theirs {
    if @habits.has(job) and @basement.causes(job, none, @today).is_empty() {
      @drop_habit(job)
      @workarounds.push(Workaround { day: @today, job, way: none })
    }
  }

  for _ in theirs {
    for job in theirs { @talk_over(job) }
  }

  for job in theirs {
    if @known_cables.has(job.cable) and @is_down(job) { @promised.add(job) }
  }
}

fn PlainYear.talk_over(edit self, job: Job) {
  @told_jobs.add(job)
  for at, trouble in @troubles {
    if trouble.symptom.job != job { continue }
    @known_cables.add(job.cable)
    _ = @unspoken.swap_remove(at)
    _ = @grudges.swap_remove(at)
  }

  if @known_cables.has(job.cable) and @is_down(job) and @invent(job) { @close(job, :helped) }
}

fn PlainYear.work_at(edit self, job: Job) {
  if @waiting.get(job) is some(at) {
    waited = @today - @troubles[at].symptom.day
    if waited > 14 { @late.add(at) }
    if not @is_down(job) {
      is_still_cut = not @basement.causes(job, none, @today).is_empty()
      match @troubles[at].symptom.way {
        some(:by_hand(helper)) if is_still_cut => @close(job, :resumed(helper))
        else => @close(job, :mended)
      }
    } else if waited >= 14 and @invent(job) {
      @close(job, :coped)
    }
  }

  if @waiting.has(job) or not is_due(job, @today) { return }
  if @is_down(job) { @open(job) } else { @run(job) }
}

pub fn PlainYear.is_down(self, job: Job) -> Bool {
  not @basement.causes(job, @habits.get(job), @today).is_empty()
}

fn PlainYear.open(edit self, job: Job) {
  way = @habits.get(job)
  causes = @basement.causes(job, way, @today).map(at => at)
  @waiting[job] = @troubles.size
  @failures.get_or_insert(job, 0) += 1
  if job.is_quiet() { @unspoken.add(@troubles.size) } else { @known_cables.add(job.cable) }
  @troubles.push(Trouble {
    symptom: Symptom { day: @today, job, way, log_size: @log.size, causes },
  })
}

fn PlainYear.close(edit self, job: Job, outcome: Outcome) {
  at = @waiting.swap_remove(job) else return
  @troubles[at].ending = Ending { day: @today, outcome }
  if @today - @troubles[at].symptom.day <= 14 { @run(job) } else { @late.add(at) }
  if outcome == :coped {
    @late.add(at)
    @grudges.add(at)
  }
}

fn PlainYear.run(edit self, job: Job) {
  var parts = @basement.parts_under(:cable(job.cable))
  if @habits.get(job) is some(way) and @basement.works(way, @today) {
    parts = @basement.parts_for(way)
  }

  @last_runs[job] = @today
  for cable in Cable.all {
    if parts.has(:cable(cable)) { @last_traffic[cable] = @today }
  }
}

pub fn PlainYear.would_ask(self, person: Person, other: Person) -> Bool {
  person != other and (are_acquainted(person, other) or @introduced.has((person, other)))
}

// Lists the leads, the loans and then the help by hand that they know of, with who would help.
pub fn PlainYear.ideas_for(self, job: Job) -> List<(Way, Person?)> {
  (person, kind) = (job.person, job.cable.first_machine.kind)
  var ideas = List<(Way, Person?)>()
  for machine in Machine.all {
    if machine.kind == kind and knows_machine(person, machine) {
      ideas.push((:lead(machine), none))
    }
  }

  for other in Job.all {
    if other.cable.first_machine.kind == kind and @would_ask(person, other.person) {
      ideas.push((:borrow(other), other.person))
    }
  }

  for other in Person.all {
    if other.knack == kind and @would_ask(person, other) { ideas.push((:by_hand(other), other)) }
  }

  ideas
}

// Returns false if none of their ideas is free and works.
fn PlainYear.invent(edit self, job: Job) -> Bool {
  (person, ideas) = (job.person, @ideas_for(job))
  (way, colleague) = ideas.first_where(
    idea => not @taken.has(idea.0) and @basement.works(idea.0, @today)
  ) else return false
  @drop_habit(job)
  @habits[job] = way
  @workarounds.push(Workaround { day: @today, job, way })
  if colleague is some(friend) {
    @taken.add(way)
    @introduce(person, friend)
    @introduce(friend, person)
  }

  true
}

fn PlainYear.drop_habit(edit self, job: Job) {
  if @habits.swap_remove(job) is some(way) { _ = @taken.swap_remove(way) }
}

fn PlainYear.introduce(edit self, person: Person, friend: Person) {
  for other in Person.all {
    if other == friend or are_acquainted(friend, other) { @introduced.add((person, other)) }
  }
}

// The game tries the cut out, so this looks for the part in everything that each job runs by.
pub fn PlainYear.foresee(self, part: Part) -> Foresight? {
  if not @allows(:disconnect(part)) { return none }
  var sight = Foresight { stopped: [], doubtful: [], untraced: [] }
  for job in Job.all {
    var routes = List<List<Part>>()
    if @is_whole(job.cable) { routes.push(@basement.parts_under(:cable(job.cable))) }
    if @habits.get(job) is some(way) and @basement.works(way, @today) {
      routes.push(@basement.parts_for(way))
      is_hidden = way is :borrow(lender) and not @known_cables.has(lender.cable)
      if not @known_cables.has(job.cable) and not is_hidden and @basement.parts_for(way).has(part) {
        sight.doubtful.push(job)
      }
    }

    if @known_cables.has(job.cable) and routes.size > 0 and routes.all(route => route.has(part)) {
      sight.stopped.push(job)
    }
  }

  for cable in Cable.all {
    if cable.serves is not none or @known_cables.has(cable) or not @is_whole(cable) { continue }
    if @basement.parts_under(:cable(cable)).has(part) { sight.untraced.push(cable) }
  }

  sight
}

fn PlainYear.is_whole(self, cable: Cable) -> Bool {
  @basement.parts_under(:cable(cable)).all(part => not @basement.cuts.has(part))
}

// A yearly job is next due in its own month, and any other in January.
fn PlainYear.rests_on_a_busy_helper_next_year(self, job: Job) -> Bool {
  some(:by_hand(helper)) = @habits.get(job) else return false
  month = if job.schedule is :yearly(_, _, its_month) { Int(its_month) + 1 } else { 1 }
  not @is_whole(job.cable) and busy_months.has((helper, month))
}

pub fn PlainYear.regard(self, person: Person) -> Regard {
  var sore: Job? = none, overdue: Job? = none, latest: Job? = none
  for at, trouble in @troubles {
    job = trouble.symptom.job
    if job.person != person { continue }
    latest = job
    if @late.has(at) { overdue = job }
    if @grudges.has(at) or @waiting.get(job) == at { sore = job }
  }

  if sore is some(job) { return :hurt(job) }
  for job in Job.all {
    if job.person == person and @is_down(job) and @promised.has(job) { return :disappointed(job) }
  }

  for job in Job.all {
    if job.person != person { continue }
    if @is_down(job) or @rests_on_a_busy_helper_next_year(job) { return :unaware(job) }
  }

  if overdue is some(job) { return :forgiving(job) }
  var worst: Job? = none, most: Size = 1
  for job in Job.all {
    if job.person == person and @failures.get(job) is some(count) and count > most {
      worst = job
      most = count
    }
  }

  if worst is some(job) { return :weary(job, most) }
  if @met.has(person) { return :fond }
  if latest is some(job) { :thankful(job) } else { :polite }
}

pub fn PlainYear.verdict(self) -> Quota {
  off = Machine.all.count(machine => @basement.is_off(machine))
  if off >= 8 { return :met }
  if off == 7 and @basement.sheet is not none { :met_on_paper } else { :missed }
}
