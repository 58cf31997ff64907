// The farewell card, which ends the game.
import widgets/dialog
import ../rules/farewell
import ../rules/quota { quota_result }
import ../rules/wiring
import ../rules/workarounds { friendships }
import ../session
import ../story/signatures { directors_words, margin_note, postscript, signature }
import ../world/people { Person }
import ./umbrella { Umbrella }

pub view FarewellCard(on.close) {
  <dialog.AlertDialog class="bare farewell" aria-label="Your farewell card" on.close={on.close()}>
    <div class="leaves">
      <section class="front">
        <Summary/>
        <button class="primary" on.click={on.close()}>"See what you missed"</button>
      </section>
      <ul class="signatures">
        for person in Person.all { <Signature person={person}/> }
        <li class="director">
          <p>{directors_words(quota_result(session.year))}</p><b>"Mr Strake"</b>
        </li>
      </ul>
    </div>
  </dialog.AlertDialog>
}

view Summary() {
  live noticed = farewell.noticed_in_time(session.year)
  live silences = session.year.troubles.count(trouble => trouble.symptom.job.is_quiet())

  <h2 tabindex="-1" autofocus>"Sorry you're leaving"</h2>
  <Umbrella sheltered={@noticed}/>
  <p class="verdict">"You noticed {@noticed.size} of {Person.all.size} people in time."</p>
  <ul class="totals">
    <li>"{wiring.count_off(session.year.log).with_noun("machine", "machines")} off"</li>
    <li>{(session.year.troubles.size - @silences).with_noun("complaint", "complaints")}</li>
    <li>{@silences.with_noun("silence", "silences")}</li>
    <li>
      {friendships(session.year.workarounds).size.with_noun("new friendship", "new friendships")}
    </li>
  </ul>
}

view Signature(person: Person) {
  live regard = farewell.regard(session.year, person)

  <li data-signer={person.name} style.animation-delay="{300 + 180 * Int(person)}ms">
    if signature(session.year, person) is some(words) {
      <p>{words}</p>
      <b>{person.title}</b>
      if session.year.job_held_by(person) is some(job) {
        <p class="postscript">{postscript(job)}</p>
      }
    } else {
      <p class="unsigned">"{person.title} passed it on without signing."</p>
    }
    <small>{margin_note(@regard)}</small>
  </li>
}
