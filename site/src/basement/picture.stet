// The drawing of the basement.
import ../rules/wiring
import ../session
import ../world/cables { Cable }
import ../world/machines { Machine }
import ./cabinets { Cabinet, DustSheet }
import ./layout { DrawnCable }
import ./room

pub view Picture() {
  live drawn_cables = layout.draw_cables(session.year.log)

  <svg
    class="picture"
    viewBox="0 0 {layout.width} {layout.height}"
    role="group"
    aria-label="Machines and cables"
  >
    <room.Walls/>
    for drawn in @drawn_cables { <Wire drawn={drawn}/> }
    <room.Shelf/>
    for machine in Machine.all { <Unit machine={machine}/> }
  </svg>
}

view Wire(drawn: DrawnCable) {
  <g class="wire kind-{drawn.cable.kind().name}" class.loose={drawn.is_loose}>
    <path class="outline" d={drawn.path}/>
    <path class="core" d={drawn.path}/>
    <g class="plug" transform={drawn.plug.translation()}>
      <path class="pins" d="M -3 14 v 7 M 3 14 v 7"/>
      <rect x="-7" width="14" height="15" rx="3"/>
    </g>
    if drawn.cable.goes_upstairs() { <Badge cable={drawn.cable}/> }
  </g>
}

view Badge(cable: Cable) {
  <g class="cable-badge" transform={layout.hole_of(cable).translation()}>
    <circle class="disc" cy="-26" r="21"/>
    <text y="-19">{cable.number()}</text>
    <circle class="traffic" class.seen={session.year.last_traffic.has(cable)} cy="5" r="7"/>
  </g>
}

view Unit(machine: Machine) {
  live is_on = wiring.is_on(session.year.log, machine)

  <g
    class="unit kind-{machine.kind.name}"
    class.off={not @is_on}
    transform={layout.top_of(machine).translation()}
  >
    for socket in 0..machine.sockets {
      <rect
        class="socket"
        x={layout.socket_offset(machine, socket) - 9}
        y="-7"
        width="18"
        height="10"
        rx="2"
      />
    }
    <Cabinet machine={machine} is_on={@is_on}/>
    if wiring.spared(session.year.log) == machine { <DustSheet machine={machine}/> }
    <g class="nameplate" transform="translate(0 {layout.height_of(machine) + 2})">
      <rect x="-49" width="98" height="22" rx="2"/>
      <text y="17">{machine.title}</text>
    </g>
  </g>
}
