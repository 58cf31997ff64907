// What the technician did, as the log words it.
import ../rules/logbook { Move }

pub fn move_in_words(move: Move) -> Text {
  match move {
    :disconnect(:machine(machine)) => "Switched off {machine.title}"
    :disconnect(:cable(cable)) => "Unplugged {cable.title()}"
    :reconnect(:machine(machine)) => "Switched on {machine.title}"
    :reconnect(:cable(cable)) => "Plugged {cable.title()} back in"
    :reroute(cable, machine) => "Rerouted {cable.title()} to {machine.title}"
    :spare(machine) => "Put the dust sheet over {machine.title}"
    :uncover => "Took the dust sheet off"
    :trace(cable) => "Traced {cable.title()}"
    :visit(person) => "Had tea with {person.title}"
    :wait => "Waited a week"
  }
}
