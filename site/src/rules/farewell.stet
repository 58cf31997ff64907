// How each person feels about the technician when the farewell card goes round.
import ../world/calendar { Day, month_of }
import ../world/jobs { Job, jobs_of }
import ../world/people { Person }
import ./game { Game }
import ./history { could_run_on, was_open_on }
import ./knowledge { has_met, has_visited_after }
import ./promises { first_unkept_promise, is_still_owed }
import ./troubles { Trouble }
import ./wiring

part farewell/terms, farewell/theorems

pub type Regard =
  | fond  // They met the technician, and were never let down.
  | thankful(Job)  // They never met, but this job was mended in time.
  | forgiving(Job)  // It was left too long, and the technician made amends.
  | weary(Job, failures: Size)  // It was answered in time, but failed more than once.
  | polite  // Their paths never crossed.
  | unaware(Job)  // It's left broken, and they won't find out until next year.
  | disappointed(Job)  // It's broken, though the technician promised to mend it.
  | hurt(Job)  // They were left to cope alone or are still waiting, and don't sign.

pub fn Regard.was_noticed_in_time(self) -> Bool { self is :fond | :thankful(_) }

// The first of these rules that fits is the one that the card shows. Each `prove` puts what a rule
// found, or ruled out, in the claims' terms, which saves the prover a long search.
pub fn regard(game: Game, person: Person) -> Regard {
  claim result.was_noticed_in_time() == counts_as_noticed(game, person)
  claim (result is :hurt(_)) == has_cause_not_to_sign(game, person)
  claim is_true_of(game, person, result)

  theirs = game.troubles.filter(trouble => trouble.symptom.job.person == person)
  if theirs.last_where(trouble => still_hurts(game, trouble)) is some(sore) {
    prove game.troubles.has(sore) and was_abandoned(game, sore)
    return :hurt(sore.symptom.job)
  }

  prove not has_cause_not_to_sign(game, person)
  if first_unkept_promise(game, person) is some(job) { return :disappointed(job) }
  if jobs_of(person).first_where(job => is_left_broken(game, job)) is some(job) {
    return :unaware(job)
  }

  prove every job: Job {
    job.person != person or (jobs_of(person).has(job) and is_left_working(game, job))
  }

  if theirs.last_where(trouble => trouble.was_left_too_long(game.today)) is some(late) {
    prove game.troubles.has(late) and not was_answered_in_time(late)
    return :forgiving(late.symptom.job)
  }

  if jobs_of(person).max_by(job => count_failures(game, job)) is some(worst) {
    failures = count_failures(game, worst)
    if failures > 1 { return :weary(worst, failures) }
  }

  if has_met(game, person) { return :fond }
  if theirs.last() is some(mended) { :thankful(mended.symptom.job) } else { :polite }
}

pub fn noticed_in_time(game: Game) -> List<Person> {
  claim every person: Person {
    result.has(person) == (regard(game, person) is :fond | :thankful(_))
  }

  claim terminates
  claim never panics

  Person.all.filter(person => regard(game, person).was_noticed_in_time())
}

// Tea comes before the day's work, so one on the day that they coped is too early.
pub fn awaits_amends(game: Game, trouble: Trouble) -> Bool {
  ending = trouble.ending else return false
  ending.outcome == :coped and not has_visited_after(game, trouble.symptom.job.person, ending.day)
}

fn still_hurts(game: Game, trouble: Trouble) -> Bool {
  trouble.ending is none or awaits_amends(game, trouble)
}

// Help by hand is no use to a job that's next due in its helper's busy month.
fn is_left_broken(game: Game, job: Job) -> Bool {
  claim result == not is_left_working(game, job)

  not game.can_run(job) or not game.can_run_as_things_stand(job, job.next_due())
}

fn count_failures(game: Game, job: Job) -> Size {
  game.troubles.count(trouble => trouble.symptom.job == job)
}
