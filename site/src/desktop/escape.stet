// Escape puts the chosen part down, wherever the focus is, for as long as the basement is showing.
import ../basement/selection
import ./apps

// This selects a tooltip that's showing while no menu or dialog is open. If one is open, Escape is
// for closing it, and has to leave the part chosen.
const lone_tooltip = "body:not(:has(dialog[open], [role=menu])) [role=tooltip]"

var has_lone_tooltip = false

// The desktop calls this for each Escape that reaches it. A press that closes a menu or a dialog
// doesn't. But if the key is held down, its repeats do, so they're ignored.
pub fn hear(press: KeyEvent) {
  if apps.is_basement_showing and not press.repeat { selection.choose(none) }
}

// A press that hides a tooltip doesn't reach the desktop either, though it should put the part
// down. So while a lone tooltip shows, this listens at the window, which hears every press.
task hear_past_tooltip {
  run while @has_lone_tooltip and apps.is_basement_showing

  await Window.wait_for_key("Escape")
  selection.choose(none)
}

task follow_tooltip {
  loop {
    await Window.wait_for_match(lone_tooltip)
    @has_lone_tooltip = not Window.find(lone_tooltip, "").is_empty()
  }
}
