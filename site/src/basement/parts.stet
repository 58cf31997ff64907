// Parts of the basement, as they're named in other windows.
import ../desktop/apps
import ../rules/logbook { Entry, Part }
import ../rules/wiring
import ./selection

// The chain from `start` as `log` leaves it, with its disconnected parts struck out.
pub view Chain(log: [Entry], start: Part) {
  <ol class="chain" aria-label="What it relies on">
    for part in wiring.chain(log, start) key part.title() {
      <li><PartButton part={part} is_cut={wiring.cut_by(log, part) is not none}/></li>
    }
  </ol>
}

pub view PartButton(part: Part, is_cut: Bool = false) {
  state = if is_cut { ", disconnected" } else { "" }

  <button
    type="button"
    class="part plain kind-{part.kind().name}"
    class.cut={is_cut}
    aria-label="Look at {part.title()}{state}"
    on.click={look_at(part)}
  >
    {part.title()}
  </button>
}

fn look_at(part: Part) {
  selection.choose(part)
  apps.open(:basement)
}
