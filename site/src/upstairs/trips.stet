// The dialog that tells what came of a trip upstairs.
import widgets/dialog
import ../desktop/frame { Frame }
import ../rules/game { Game }
import ../rules/knowledge { has_visited }
import ../session
import ../story/far_ends { far_end }
import ../story/findings
import ../story/tea
import ../world/cables { Cable }
import ../world/jobs { job_on }
import ../world/people { Person }
import ./portraits { Portrait }

pub view TripReport(trip: session.Trip) {
  // A click outside doesn't close this, or the second half of a double click would.
  <dialog.AlertDialog class="bare" aria-label="A trip upstairs" on.close={session.end_trip()}>
    <Frame title="A trip upstairs">
      <div class="trip">
        if trip.move is :trace(cable) { <FarEnd cable={cable} after={trip.after}/> }
        if trip.move is :visit(person) {
          <Tea person={person} before={trip.before} after={trip.after}/>
        }
        <button class="primary" on.click={session.end_trip()}>"Back downstairs"</button>
      </div>
    </Frame>
  </dialog.AlertDialog>
}

view FarEnd(cable: Cable, after: Game) {
  if job_on(cable) is some(job) { <Portrait person={job.person} size={104}/> } else { <Cobweb/> }
  <h3>"You follow cable {cable.number()}"</h3>
  <p class="tale">{far_end(after, cable)}</p>
  <p class="finding">{findings.purpose(after, cable)}</p>
}

view Tea(person: Person, before: Game, after: Game) {
  <Portrait person={person} size={104}/>
  <h3>"Tea with {person.title}"</h3>
  <p class="tale">
    if has_visited(before, person) {
      "{person.title} remembers how you take it."
    } else {
      "“{tea.small_talk(person)}”"
    }
  </p>
  for i, line in tea.news(before, after, person) key i { <p class="finding">{line}</p> }
}

view Cobweb() {
  <svg viewBox="-50 -50 100 100" width="104" height="104" aria-hidden="true">
    <circle r="50" fill="#3a3b49"/>
    <g fill="none" stroke="#cfcabb">
      for spoke in 0..8 {
        <path
          transform="rotate({spoke * 45})"
          d="M 0 0 H 49 M 14 0 Q 10 4 10 10 M 27 0 Q 20 8 19 19 M 40 0 Q 30 12 28 28"
        />
      }
    </g>
  </svg>
}
