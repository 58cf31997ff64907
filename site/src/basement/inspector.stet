// The panel under the drawing, which describes the chosen part and offers what can be done to it.
import icons { Icon }
import widgets/menus
import ../desktop/move_button { MoveButton }
import ../rules/foresight { foresee }
import ../rules/knowledge { knows_far_end }
import ../rules/logbook { Move, Part }
import ../rules/wiring
import ../session
import ../story/far_ends { far_end }
import ../story/findings
import ../story/would_stop { foresight_in_words }
import ../world/cables { Cable }
import ../world/machines { Machine }
import ./parts { Chain, PartButton }
import ./selection

pub view Inspector() {
  <section class="inspector" aria-label="Chosen part" tabindex="-1">
    match selection.chosen {
      some(:machine(machine)) => <MachineDetails machine={machine}/>
      some(:cable(cable)) => <CableDetails cable={cable}/>
      none => <Hints/>
    }
  </section>
}

view Hints() {
  <h3>"Choose a machine or a cable"</h3>
  <ul class="hints">
    <li><b>"Numbered cables"</b>" go upstairs. Some go to somebody, and some to nobody at all."</li>
    <li>
      <b>"A lamp lights"</b>
      " under a number once that cable is used. A dark one is dead, or else just rare."
    </li>
    <li>
      <b>"Links"</b>
      " join machines. A machine is no use without the one that its link is plugged into."
    </li>
  </ul>
}

// The buttons have a key here and for a cable, so that taps for two parts aren't a double tap.
view MachineDetails(machine: Machine) {
  live log = session.year.log
  live is_on = wiring.is_on(@log, machine)
  live is_spared = wiring.spared(@log) == machine
  live free = wiring.free_sockets(@log, machine)

  <header>
    <h3>{machine.title}</h3>
    <span class="muted">{machine.model}</span>
    <div class="actions" key={machine.name}>
      <MoveButton
        class.danger={@is_on}
        move={if @is_on { :disconnect(:machine(machine)) } else { :reconnect(:machine(machine)) }}
        label={if @is_on { "Switch off" } else { "Switch on" }}
      />
      <MoveButton
        move={if @is_spared { :uncover } else { :spare(machine) }}
        label={if @is_spared { "Take the sheet off" } else { "Quietly spare" }}
      />
    </div>
  </header>
  <WouldStop part={:machine(machine)}/>
  <p class="state">{findings.machine_state(@log, machine)}</p>
  <ul class="sockets" aria-label="Sockets">
    for cable in wiring.plugged_into(@log, machine) {
      <li><PartButton part={:cable(cable)}/>" {findings.cable_summary(session.year, cable)}"</li>
    }
    for job in findings.jobs_done_by(session.year, :lead(machine)) {
      <li>"{job.person.title}'s own lead is taped to the side."</li>
    }
    if @free > 0 {
      <li class="muted">{@free.with_noun("free socket", "free sockets")}</li>
    }
  </ul>
}

view CableDetails(cable: Cable) {
  live is_known = knows_far_end(session.year, cable)
  live is_plugged_in = wiring.is_plugged_in(session.year.log, cable)

  <header>
    <h3>{cable.title()}</h3>
    <span class="muted">"A {cable.kind().name} cable"</span>
    if cable.goes_upstairs() { <span class="tag">{cable.tag}</span> }
    <div class="actions" key={cable.name}>
      if cable.goes_upstairs() and not @is_known {
        <MoveButton move={:trace(cable)} label="Trace upstairs"/>
      }
      <RerouteMenu cable={cable}/>
      <MoveButton
        class.danger={@is_plugged_in}
        move={if @is_plugged_in { :disconnect(:cable(cable)) } else { :reconnect(:cable(cable)) }}
        label={if @is_plugged_in { "Unplug" } else { "Plug back in" }}
      />
    </div>
  </header>
  <WouldStop part={:cable(cable)}/>
  <Chain log={session.year.log} start={:cable(cable)}/>
  <p class="state">
    <b>{findings.purpose(session.year, cable)}</b>" "
    <span>{findings.last_use(session.year, cable)}</span>
  </p>
  if cable.goes_upstairs() and @is_known { <p class="muted">{far_end(session.year, cable)}</p> }
}

view WouldStop(part: Part) {
  if foresee(session.year, part) is some(sight) {
    <p
      class="would-stop"
      class.harmful={not sight.stopped.is_empty()}
      class.harmless={sight.is_harmless()}
    >
      {foresight_in_words(session.year, sight)}
    </p>
  }
}

view RerouteMenu(cable: Cable) {
  live current = wiring.machine_of(session.year.log, cable)

  <menus.Menu aria-label="Reroute" disabled={session.year.is_over()}>
    view label() {
      "Reroute"
      <small>"({Move.reroute(cable, @current).weeks()} weeks)"</small> <Icon
        name={icons.chevron_down}
      />
    }
    for machine in Machine.all.filter(other => other.kind == cable.kind() and other != @current) {
      refusal = session.year.refusal(:reroute(cable, machine))
      <menus.MenuItem
        disabled={refusal is not none}
        on.click={session.play(:reroute(cable, machine))}
      >
        "To {machine.title}"
        if refusal is some(reason) { <small>" {reason.text}"</small> }
      </menus.MenuItem>
    }
  </menus.Menu>
}
