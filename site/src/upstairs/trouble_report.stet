// How a trouble stands, and how it traces back to the log.
import ../basement/parts { Chain }
import ../rules/symptoms { Symptom }
import ../rules/troubles { Trouble }
import ../session
import ../story/deeds { move_in_words }
import ../story/outcomes { outcome_in_words }
import ../world/calendar { short_date }

pub view TroubleReport(trouble: Trouble) {
  <p class="outcome" class.unsettled={trouble.ending is none}>
    {outcome_in_words(session.year, trouble)}
  </p>
  <details>
    <summary>"Trace it to your log"</summary>
    <Causes symptom={trouble.symptom}/>
  </details>
}

// The chains are shown as they were on the day, whatever has been rewired since.
view Causes(symptom: Symptom) {
  log = session.year.log[..symptom.log_size]
  job = symptom.job

  <div class="causes">
    <p>"On {short_date(symptom.day)}, {job.person.title} needed {job.title}, which took:"</p>
    <Chain log={log} start={:cable(job.cable)}/>
    if symptom.way?.start() is some(start) {
      <p>"The workaround was broken too:"</p>
      <Chain log={log} start={start}/>
    }
    for at in symptom.causes.sorted() {
      <p class="entry">
        <small>
          "No. {at + 1}, {short_date(log[at].day)}, {delay_in_words(symptom.day - log[at].day)}: "
        </small>
        {move_in_words(log[at].move)}
      </p>
    }
  </div>
}

fn delay_in_words(days: Int) -> Text {
  if days == 0 { "that morning" } else { "{days.with_noun("day", "days")} before" }
}
