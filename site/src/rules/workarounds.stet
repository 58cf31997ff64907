// How the staff get by when a job stops working, and the friendships that come of it.
import ../world/calendar { Day }
import ../world/jobs { Job }
import ../world/machines { Machine }
import ../world/people { Person, are_acquainted, knows_machine }
import ./logbook { Entry, Part }
import ./wiring

// Someone can run their own lead down the stairs to a machine, borrow the cable of a colleague's
// job, or have a colleague do the work by hand.
pub type Way = lead(Machine) | borrow(Job) | by_hand(Person)

// From this day the job is done in this way. If that's none, its workaround was handed back.
pub data Workaround { day: Day, job: Job, way: Way? }

// Returns who does the favour, as a lender or as a helper. A helper is one who works by hand.
pub fn Way.colleague(self) -> Person? {
  match self {
    :lead(_) => none
    :borrow(job) => job.person
    :by_hand(person) => person
  }
}

// A lead asks nothing of anyone, so it's the one way that isn't a favour.
pub fn Way.is_favour(self) -> Bool { self is not :lead(_) }

// Returns the first part of the chain that this way depends on.
pub fn Way.start(self) -> Part? {
  match self {
    :lead(machine) => Part.machine(machine)
    :borrow(job) => Part.cable(job.cable)
    :by_hand(_) => none
  }
}

pub fn Way.is_connected(self, log: [Entry]) -> Bool {
  start = @start() else return true
  not wiring.is_broken(log, start)
}

// Someone who's busy does nothing by hand, but still lends their cable.
pub fn Way.works(self, log: [Entry], day: Day) -> Bool {
  if self is :by_hand(helper) { not helper.is_busy_on(day) } else { @is_connected(log) }
}

// A workaround becomes a habit, so it lasts until another replaces it or it's handed back.
pub fn way_for(workarounds: [Workaround], job: Job) -> Way? {
  workarounds.last_where(workaround => workaround.job == job)?.way
}

// Returns the job that has taken this favour. It stays taken even while it doesn't work.
pub fn taken_by(workarounds: [Workaround], way: Way) -> Job? {
  claim if result is some(job) { way is not :lead(_) and way_for(workarounds, job) == way }
  claim if result is none {
    way is :lead(_) or every job: Job { way_for(workarounds, job) != way }
  }

  if not way.is_favour() { return none }
  Job.all.first_where(job => way_for(workarounds, job) == way)
}

pub fn is_free(workarounds: [Workaround], way: Way) -> Bool { taken_by(workarounds, way) is none }

// Two people are friends for good once either has done the other a favour.
pub fn are_friends(workarounds: [Workaround], a: Person, b: Person) -> Bool {
  workarounds.any(workaround => {
    (person, colleague) = (workaround.job.person, workaround.way?.colleague())
    (person == a and colleague == b) or (person == b and colleague == a)
  })
}

// Lists each pair of friends once, as the one who first needed a favour and the one who did it.
pub fn friendships(workarounds: [Workaround]) -> List<(Person, Person)> {
  var pairs = List<(Person, Person)>()
  for at, made in workarounds {
    colleague = made.way?.colleague() else continue
    if not are_friends(workarounds[..at], made.job.person, colleague) {
      pairs.push((made.job.person, colleague))
    }
  }

  pairs
}

// People know their old acquaintances, their friends, and their friends' acquaintances.
pub fn knows_person(workarounds: [Workaround], person: Person, other: Person) -> Bool {
  if person == other { return false }
  are_acquainted(person, other)
    or Person.all.any(
      friend => are_friends(workarounds, person, friend)
        and (friend == other or are_acquainted(friend, other))
    )
}

pub fn knows_of(workarounds: [Workaround], person: Person, way: Way) -> Bool {
  match way {
    :lead(machine) => knows_machine(person, machine)
    :borrow(job) => knows_person(workarounds, person, job.person)
    :by_hand(helper) => knows_person(workarounds, person, helper)
  }
}

// A printer is no help with a job that needs a clock.
pub spec fn suits(way: Way, job: Job) -> Bool {
  match way {
    :lead(machine) => machine.kind == job.cable.kind()
    :borrow(other) => other.cable.kind() == job.cable.kind()
    :by_hand(helper) => helper.knack == job.cable.kind()
  }
}

// Lists the ways in which a job could be done, starting with those that ask least of other people.
fn ways_to_do(job: Job) -> List<Way> {
  claim every way: Way { result.has(way) == suits(way, job) }

  kind = job.cable.kind()
  machines = Machine.all.filter(machine => machine.kind == kind)
  lenders = Job.all.filter(other => other.cable.kind() == kind)
  helpers = Person.all.filter(person => person.knack == kind)
  as_ways(machines, lenders, helpers)
}

fn as_ways(machines: [Machine], lenders: [Job], helpers: [Person]) -> List<Way> {
  claim every way: Way {
    result.has(way) == match way {
      :lead(machine) => machines.has(machine)
      :borrow(job) => lenders.has(job)
      :by_hand(person) => helpers.has(person)
    }
  }

  machines.map(machine => Way.lead(machine))
    + lenders.map(job => Way.borrow(job))
    + helpers.map(person => Way.by_hand(person))
}

// The job's person knows of this way, and it would do the job if it were free.
pub spec fn would_serve(
  log: [Entry],
  workarounds: [Workaround],
  job: Job,
  way: Way,
  day: Day,
) -> Bool {
  suits(way, job) and knows_of(workarounds, job.person, way) and way.works(log, day)
}

pub fn choose(log: [Entry], workarounds: [Workaround], job: Job, day: Day) -> Way? {
  claim if result is some(way) {
    knows_of(workarounds, job.person, way) and way.works(log, day)
  }

  claim if result is some(way) { suits(way, job) and is_free(workarounds, way) }

  // Nobody turns to themselves, or to a stranger whom no friend could have introduced.
  claim if result?.colleague() is some(colleague) {
    colleague != job.person
      and (are_acquainted(job.person, colleague) or any friend in Person.all {
        are_friends(workarounds, job.person, friend)
          and (friend == colleague or are_acquainted(friend, colleague))
      })
  }

  // Nobody chooses a busy helper.
  claim if result is some(:by_hand(helper)) { not helper.is_busy_on(day) }

  // Nobody runs a lead to a machine that they've never seen.
  claim if result is some(:lead(machine)) { knows_machine(job.person, machine) }

  // Nobody goes without while they know of a way that's free and would work.
  claim if result is none {
    every way: Way {
      not (would_serve(log, workarounds, job, way, day) and is_free(workarounds, way))
    }
  }

  ways_to_do(job).first_where(
    way => knows_of(workarounds, job.person, way)
      and way.works(log, day)
      and is_free(workarounds, way)
  )
}

// Lists the favours that the job's person knows of, and that would serve if they weren't taken or
// busy.
pub fn out_of_reach(log: [Entry], workarounds: [Workaround], job: Job, day: Day) -> List<Way> {
  claim every way: Way {
    result.has(way)
      == (suits(way, job) and knows_of(workarounds, job.person, way) and match way {
        :lead(_) => false
        :borrow(lender) =>
          not wiring.is_broken(log, :cable(lender.cable)) and not is_free(workarounds, way)
        :by_hand(helper) => helper.is_busy_on(day) or not is_free(workarounds, way)
      })
  }

  ways_to_do(job).filter(
    way => knows_of(workarounds, job.person, way)
      and way.is_connected(log)
      and not (way.works(log, day) and is_free(workarounds, way))
  )
}

// Nobody forgets a person or a machine.
pub proof fn knowledge_only_grows(before: [Workaround], after: [Workaround]) {
  require every made in before { after.has(made) }
  claim every person: Person {
    every way: Way {
      if knows_of(before, person, way) { knows_of(after, person, way) }
    }
  }
}

// Nobody loses a way of getting by, unless another job takes one that would suit them.
pub proof fn choices_remain(
  log: [Entry],
  before: [Workaround],
  after: [Workaround],
  job: Job,
  day: Day,
) {
  require every made in before { after.has(made) }

  spec is_none_taken = every other: Job {
    if way_for(after, other) is some(way) and suits(way, job) { way_for(before, other) == way }
  }

  claim if is_none_taken and choose(log, before, job, day) is not none {
    choose(log, after, job, day) is not none
  }

  knowledge_only_grows(before, after)
  if choose(log, before, job, day) is some(way) {
    prove if is_none_taken { is_free(after, way) }
  }
}
