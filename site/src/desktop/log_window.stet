// The technician's dated log, with what's known to have come of each entry.
import fields
import extra/data_table
import ../rules/game { Game }
import ../rules/knowledge { heard_troubles }
import ../rules/symptoms { Symptom }
import ../session
import ../story/deeds { move_in_words }
import ../world/calendar { short_date }

pub data Line { number: Int, date: Text, entry: Text, symptoms: Text }
pub Line is fields.Fields

fn lines_of(game: Game) -> List<Line> {
  heard = heard_troubles(game).map(trouble => trouble.symptom)
  List.filled_by(game.log.size, at => Line {
    number: at + 1,
    date: short_date(game.log[at].day),
    entry: move_in_words(game.log[at].move),
    symptoms: heard.filter(symptom => symptom.causes.has(at)).map(symptom_in_words).join("\n"),
  })
}

fn symptom_in_words(symptom: Symptom) -> Text {
  reaction = if symptom.job.is_quiet() { "quietly lost" } else { "complained about" }
  "{short_date(symptom.day)}: {symptom.job.person.title} {reaction} {symptom.job.title}."
}

pub view LogWindow() {
  live lines = lines_of(session.year)
  live columns = [
    data_table.column("number", "No.", width: 56),
    data_table.column("date", "Date", sortable: false, width: 96),
    data_table.column("entry", "Entry", sortable: false, also_shows: ["symptoms"]),
  ]
  live table = data_table.table(
    @lines,
    line => "{line.number}",
    @columns,
    default_sort: "-number",
    is_paged: false,
  )

  <div class="logbook">
    <data_table.Search table={@table} label="Search the log"/>
    <data_table.Table
      table={@table}
      label="Your log"
      cards={false}
      empty="You haven't touched anything yet."
      class="log-table"
    >
      view cell(line, field) {
        <span class="log-cell" class.deed={field == "entry"}>{@table.cell_text(line, field)}</span>
        if field == "entry" and not line.symptoms.is_empty() {
          <p class="symptoms">{line.symptoms}</p>
        }
      }
    </data_table.Table>
  </div>
}
