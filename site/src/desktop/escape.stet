// Escape puts the chosen part down, wherever the focus is, for as long as the basement is showing.
import ../basement/selection
import ./apps

const lone_tooltip = "body:not(:has(dialog[open], [role=menu])) [role=tooltip]"

var has_tooltip = false

// An open menu or dialog keeps Escape to itself, but not the repeats of a key that's held down.
pub fn hear(press: KeyEvent) {
  if apps.is_basement_showing and not press.repeat { selection.choose(none) }
}

// A tooltip keeps Escape from the page too, so while there's one we listen at the window.
task hear_past_tooltip {
  run while @has_tooltip and apps.is_basement_showing

  await Window.wait_for_key("Escape")
  selection.choose(none)
}

task follow_tooltip {
  loop {
    await Window.wait_for_match(lone_tooltip)
    @has_tooltip = not Window.find(lone_tooltip, "").is_empty()
  }
}
