// Which of the desktop's programs is open.

pub table App | title: Str {
  basement    | "Basement"
  help_desk   | "Help desk"
  noticeboard | "Noticeboard"
  staff       | "Staff"
  log         | "Your log"
}

// The style sheets change their layout at the same width.
const narrow_screen = "(max-width: 999px)"

pub var is_narrow = Window.matches_media(narrow_screen)
var wanted = App.help_desk

// On a wide screen, the basement has a window of its own that's always open.
pub live listed: List<App> = App.all.filter(app => @is_narrow or app != :basement)
pub live current: App = if @listed.has(@wanted) { @wanted } else { :help_desk }
pub live is_basement_showing = not @is_narrow or @current == :basement

pub fn open(app: App) {
  if @listed.has(app) { @wanted = app }
}

task follow_width {
  loop {
    await Window.wait_for(["resize"])
    @is_narrow = Window.matches_media(narrow_screen)
  }
}
