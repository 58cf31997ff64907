// The dialog that tells what came of a trip upstairs.
import widgets/dialog
import ../desktop/frame { Frame }
import ../rules/logbook { Entry }
import ../session
import ../story/far_ends { far_end }
import ../story/findings
import ../world/cables { Cable }
import ../world/jobs { job_on }
import ./portraits { Portrait }

pub view TripReport(trip: Entry) {
  // A click outside doesn't close this, or the second half of a double click would.
  <dialog.AlertDialog class="bare" aria-label="A trip upstairs" on.close={session.end_trip()}>
    <Frame title="A trip upstairs">
      <div class="trip">
        if trip.move is :trace(cable) { <FarEnd cable={cable}/> }
        <button class="primary" on.click={session.end_trip()}>"Back downstairs"</button>
      </div>
    </Frame>
  </dialog.AlertDialog>
}

view FarEnd(cable: Cable) {
  if job_on(cable) is some(job) { <Portrait person={job.person} size={104}/> } else { <Cobweb/> }
  <h3>"You follow cable {cable.number()}"</h3>
  <p class="tale">{far_end(cable)}</p>
  <p class="finding">{findings.purpose(session.year, cable)}</p>
}

view Cobweb() {
  <svg viewBox="-50 -50 100 100" width="104" height="104" aria-hidden="true">
    <circle r="50" fill="#3a3b49"/>
    <g fill="none" stroke="#cfcabb">
      for spoke in 0..8 {
        <path
          transform="rotate({spoke * 45})"
          d="M 0 0 H 49 M 14 0 Q 10 4 10 10 M 27 0 Q 20 8 19 19 M 40 0 Q 30 12 28 28"
        />
      }
    </g>
  </svg>
}
