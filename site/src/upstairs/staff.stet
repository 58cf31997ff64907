// What the technician knows about each member of staff.
import ../basement/parts { PartButton }
import ../desktop/move_button { MoveButton }
import ../rules/knowledge
import ../rules/workarounds { knows_person }
import ../session
import ../story/friends { friendships_in_words }
import ../story/rota { Duty, duty_of }
import ../story/ways { way_in_words }
import ../world/calendar { short_date }
import ../world/jobs { Job, jobs_of }
import ../world/machines { Machine }
import ../world/people { Person, knows_machine }
import ./circle { Circle }
import ./trouble_report { TroubleReport }

var chosen: Person? = none

pub view Staff() {
  <Circle chosen={edit @chosen}/>
  <div class="profile">
    if @chosen is some(person) {
      <Profile key={person.name} person={person}/>
    } else {
      <h3>"Marlow & Daughters, umbrella makers"</h3>
      <p>
        "Choose someone, and go up for tea. People tell you things over tea that they'd never put in a ticket. Those in grey are the ones you haven't met."
      </p>
    }
    <Friendships/>
  </div>
}

pub view TeaButton(person: Person) {
  <MoveButton move={:visit(person)} label="Go up for tea"/>
}

view Profile(person: Person) {
  live known_jobs = jobs_of(person).filter(job => knowledge.knows_job(session.year, job))

  <header>
    <div><h3>{person.title}</h3><small>{person.role}</small></div>
    <TeaButton person={person}/>
  </header>
  for job in @known_jobs { <JobNotes job={job}/> }
  if @known_jobs.is_empty() {
    <p class="muted">"You have no idea what {person.title} relies on."</p>
  }
  if duty_of(person) is some(duty) { <Helping duty={duty}/> }
  if knowledge.has_visited(session.year, person) {
    people = Person.all.filter(other => knows_person(session.year.workarounds, person, other))
    machines = Machine.all.filter(machine => knows_machine(person, machine))
    names = people.map(other => other.title) + machines.map(machine => machine.title)
    <p class="contacts"><b>"Could turn to: "</b>{names.join(", ")}</p>
  }
}

view Helping(duty: Duty) {
  <section class="helping">
    <p><b>"Busy in {duty.month.title}: "</b>"{duty.reason}."</p>
    <p>
      <b>"By hand: "</b>
      if session.year.job_held_by(duty.helper) is some(job) {
        "{job.title}, for {job.person.title}."
      } else {
        "nothing at present."
      }
    </p>
  </section>
}

view JobNotes(job: Job) {
  live troubles =
    knowledge.heard_troubles(session.year).filter(trouble => trouble.symptom.job == job)

  <section class="job">
    <p class="needs">
      "Needs "<b>{job.title}</b>" {job.schedule.in_words()}. "
      if knowledge.knows_far_end(session.year, job.cable) { <PartButton part={:cable(job.cable)}/> }
      if knowledge.is_known_broken(session.year, job) {
        " "<span class="badge danger">"Cut off"</span>
      }
    </p>
    if session.year.way_for(job) is some(way) {
      <p class="way"><b>"Workaround: "</b>{way_in_words(job.person, way)}</p>
    }
    for i, trouble in @troubles key i {
      <small>
        "{if job.is_quiet() { "Went quiet" } else { "Complained" }} on {short_date(trouble.symptom.day)}"
      </small>
      <TroubleReport trouble={trouble}/>
    }
  </section>
}

view Friendships() {
  live lines = friendships_in_words(session.year)

  if not @lines.is_empty() {
    <ul class="friendships" aria-label="New friendships">
      for line in @lines { <li>{line}</li> }
    </ul>
  }
}
