// The drawing of the basement.
import ../rules/knowledge { knows_far_end }
import ../rules/logbook { Part }
import ../rules/wiring
import ../session
import ../upstairs/portraits { Face }
import ../world/cables { Cable }
import ../world/jobs { Job, job_on }
import ../world/machines { Machine }
import ./cabinets { Cabinet, DustSheet }
import ./layout { DrawnCable }
import ./room
import ./selection

pub view Picture() {
  live drawn_cables = layout.draw_cables(session.year.log)

  <svg
    class="picture"
    viewBox="0 0 {layout.width} {layout.height}"
    role="group"
    aria-label="Machines and cables"
  >
    <g role="presentation" on.click={selection.choose(none)}><room.Walls/></g>
    for drawn in @drawn_cables {
      <Choosable part={:cable(drawn.cable)}><Wire drawn={drawn}/></Choosable>
    }
    <room.Shelf/>
    for machine in Machine.all {
      <Choosable part={:machine(machine)}><Unit machine={machine}/></Choosable>
    }
    for job in Job.all {
      if session.year.way_for(job) is some(:lead(machine)) { <Lead job={job} machine={machine}/> }
    }
  </svg>
}

view Choosable(part: Part, children: view()) {
  <g
    class="choosable"
    class.dimmed={selection.is_dimmed(part)}
    role="button"
    tabindex="0"
    aria-label={part.title()}
    aria-pressed={selection.chosen == part}
    on.click={selection.choose(part)}
    on.keydown.enter={selection.choose(part)}
    on.keydown.space.prevent={selection.choose(part)}
    on.pointerenter={selection.hover(part)}
    on.pointerleave={selection.hover(none)}
  >
    children()
  </g>
}

view Wire(drawn: DrawnCable) {
  <g class="wire kind-{drawn.cable.kind().name}" class.loose={drawn.is_loose}>
    <path class="reach" d={drawn.path}/>
    <path class="outline" d={drawn.path}/>
    <path class="core" d={drawn.path}/>
    <g class="plug" transform={drawn.plug.translation()}>
      <path class="pins" d="M -3 14 v 7 M 3 14 v 7"/>
      <rect x="-7" width="14" height="15" rx="3"/>
    </g>
    if drawn.cable.goes_upstairs() { <Badge cable={drawn.cable}/> }
  </g>
}

// A cable's number gives way to a face once you know whose it is.
view Badge(cable: Cable) {
  <g class="cable-badge" transform={layout.hole_of(cable).translation()}>
    <circle class="disc" cy="-26" r="21"/>
    if not knows_far_end(session.year, cable) {
      <text y="-19">{cable.number()}</text>
    } else if job_on(cable) is some(job) {
      <g class="owner" data-person={job.person.name} transform="translate(0 -26) scale(0.4)">
        <Face person={job.person}/>
      </g>
      <text class="footnote" x="8" y="22">{cable.number()}</text>
    } else {
      <text class="dead-end" y="-19">{cable.number()}</text>
      <line class="core" x1="-15" y1="-11" x2="15" y2="-41"/>
    }
    <circle class="traffic" class.seen={session.year.last_traffic.has(cable)} cy="5" r="7"/>
  </g>
}

view Unit(machine: Machine) {
  live is_on = wiring.is_on(session.year.log, machine)

  <g
    class="unit kind-{machine.kind.name}"
    class.off={not @is_on}
    transform={layout.top_of(machine).translation()}
  >
    for socket in 0..machine.sockets {
      <rect
        class="socket"
        x={layout.socket_offset(machine, socket) - 9}
        y="-7"
        width="18"
        height="10"
        rx="2"
      />
    }
    <Cabinet machine={machine} is_on={@is_on}/>
    if wiring.spared(session.year.log) == machine { <DustSheet machine={machine}/> }
    <g class="nameplate" transform="translate(0 {layout.height_of(machine) + 2})">
      <rect x="-49" width="98" height="22" rx="2"/>
      <text y="17">{machine.title}</text>
    </g>
  </g>
}

view Lead(job: Job, machine: Machine) {
  <g class="lead" role="img" aria-label="{job.person.title}'s lead to {machine.title}">
    <path d={layout.lead_path(machine)}/>
    <path class="stripes" d={layout.lead_path(machine)}/>
    <g transform="{layout.lead_end(machine).translation()} scale(0.34)">
      <circle r="58" fill="#fff"/>
      <Face person={job.person}/>
    </g>
  </g>
}
