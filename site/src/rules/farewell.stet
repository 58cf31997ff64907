// How each person feels about the technician when the farewell card goes round.
import ../world/jobs { Job, jobs_of }
import ../world/machines { quota }
import ../world/people { Person }
import ./game { Game }
import ./knowledge { has_met, has_visited_since }
import ./troubles { Trouble }
import ./wiring

pub type Regard =
  | fond            // They met the technician, and were never let down.
  | thankful(Job)   // They never met, but this job was mended in time.
  | forgiving(Job)  // It was left too long, and the technician made amends.
  | polite          // Their paths never crossed.
  | unaware(Job)    // It's broken, and they won't find out until next year.
  | hurt(Job)       // They were left to cope alone or are still waiting, and don't sign.

pub fn Regard.was_noticed_in_time(self) -> Bool { self is :fond | :thankful(_) }

fn still_hurts(game: Game, trouble: Trouble) -> Bool {
  ending = trouble.ending else return true
  ending.outcome == :coped and not has_visited_since(game, trouble.symptom)
}

pub fn regard(game: Game, person: Person) -> Regard {
  // Nobody counts as noticed in time if they waited too long, or are left with something broken.
  claim if result.was_noticed_in_time() {
    (every job in jobs_of(person) { game.can_run(job) }) and every trouble in game.troubles {
      if trouble.symptom.job.person == person { not trouble.was_left_too_long(game.today) }
    }
  }

  // Anyone who was met, never troubled and left with everything working does count.
  claim if has_met(game, person)
      and jobs_of(person).all(job => game.can_run(job))
      and game.troubles.all(trouble => trouble.symptom.job.person != person) {
    result.was_noticed_in_time()
  }

  // Nobody refuses to sign unless a job of their own really failed.
  claim if result is :hurt(job) {
    job.person == person and any trouble in game.troubles { trouble.symptom.job == job }
  }

  theirs = game.troubles.filter(trouble => trouble.symptom.job.person == person)
  if theirs.last_where(trouble => still_hurts(game, trouble)) is some(sore) {
    return :hurt(sore.symptom.job)
  }

  if jobs_of(person).first_where(job => not game.can_run(job)) is some(job) { return :unaware(job) }
  if theirs.last_where(trouble => trouble.was_left_too_long(game.today)) is some(late) {
    return :forgiving(late.symptom.job)
  }

  if has_met(game, person) { return :fond }
  if theirs.last() is some(mended) { :thankful(mended.symptom.job) } else { :polite }
}

pub fn noticed_in_time(game: Game) -> List<Person> {
  Person.all.filter(person => regard(game, person).was_noticed_in_time())
}

// The quota is met on paper if it takes the machine under the dust sheet to make up the number.
pub type Quota = met | met_on_paper | missed

pub fn quota_result(game: Game) -> Quota {
  if wiring.count_off(game.log) >= quota { return :met }
  if wiring.count_retired(game.log) >= quota { :met_on_paper } else { :missed }
}
