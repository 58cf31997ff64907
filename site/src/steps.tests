// Steps that the page tests share.
import json
import test_tabs { BrowserTab, css, open_tab }
import ./rules/logbook { Move }
import ./rules/playing { whole_year }
import ./world/people { Person }

pub fn clock_in() -> BrowserTab {
  tab = open_tab("/")
  tab.click("Clock in")
  tab
}

pub fn switch_off(tab: BrowserTab, machine: Str) {
  tab.press_in(machine, "enter")
  tab.click("Switch off")
}

pub fn pass_weeks(tab: BrowserTab, count: Int) {
  for _ in 0..count { tab.click("Next week") }
}

pub fn open_app(tab: BrowserTab, title: Str) { tab.click(css(".dock .name", text: title)) }

// A new tab is the size of the monitor.
pub table Screen | width: Int | height: Int {
  monitor        | 1280       | 800
  laptop         | 1280       | 720
  tablet         | 900        | 700
  phone          | 390        | 800
  short_phone    | 390        | 600
  small_phone    | 360        | 600
}

pub fn use_screen(tab: BrowserTab, screen: Screen) { tab.resize(screen.width, screen.height) }

// On a narrow screen, the basement is a program that has to be opened.
pub fn show_basement_on(tab: BrowserTab, screen: Screen) {
  use_screen(tab, screen)
  if screen.width < 1000 { open_app(tab, "Basement") }
}

// Lists the log's entries, oldest first.
pub fn deeds(tab: BrowserTab) -> List<Text> {
  open_app(tab, "Your log")
  tab.texts(css(".deed")).reversed()
}

pub fn look_up(tab: BrowserTab, name: Str) {
  open_app(tab, "Staff")
  tab.press_in(name, "enter")
}

// Returns what the technician finds out.
pub fn have_tea(tab: BrowserTab, name: Str) -> List<Text> {
  look_up(tab, name)
  tab.click("Go up for tea (1 week)")
  findings = tab.texts(css(".finding"))
  tab.click("Back downstairs")
  findings
}

// Opens the page on a saved game.
pub fn resume(moves: List<Move>) -> BrowserTab {
  tab = open_tab("/")
  tab.store(:local, "year", "\{\"moves\":{json.encode(moves)}}")
  tab.reload()
  tab
}

// Opens the page on the card that these moves lead to.
pub fn at_the_card(moves: [Move]) -> BrowserTab { resume(whole_year(moves)) }

// Lets the rest of the year go by, in a tab that's already open.
pub fn wait_for_card(tab: BrowserTab) {
  while tab.is_visible("Wait for mail") { tab.click("Wait for mail") }
}

// Returns their words, their name, any P.S., and last the technician's note.
pub fn written_by(tab: BrowserTab, signer: Person) -> List<Text> {
  tab.texts(css("[data-signer={signer.name}] > *"))
}

pub fn note_on(tab: BrowserTab, signer: Person) -> Text? { written_by(tab, signer).last() }

// Closes the card, and returns the date and the report of each of that person's troubles.
pub fn troubles_of(tab: BrowserTab, name: Str) -> List<Text> {
  if tab.is_visible("See what you missed") { tab.click("See what you missed") }
  look_up(tab, name)
  tab.texts(css(".job > small, .job > .outcome"))
}
