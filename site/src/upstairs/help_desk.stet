// The help desk's list of messages, and the one that's open.
import icons { Icon }
import tab
import ../session
import ../story/mail { Message }
import ../story/outcomes { suggests_tea }
import ../world/calendar { short_date }
import ./portraits { Portrait }
import ./staff { TeaButton }
import ./trouble_report { TroubleReport }

pub view HelpDesk() {
  // New mail gives the mailbox a new key, so that it starts again from the newest message.
  if session.inbox.first() is some(newest) { <Mailbox key={newest.id} newest={newest}/> }
}

view Mailbox(newest: Message) {
  var chosen_id: Text? = none
  live shown: Message = session.inbox.first_where(message => message.id == @chosen_id) else newest

  <ul class="inbox" aria-label="Messages">
    for message in session.inbox {
      <li>
        <button
          class="plain"
          class.unread={session.unread.has(message.id)}
          aria-current={message.id == @shown.id}
          on.click={@chosen_id = message.id}
        >
          <span class="sender">{message.sender()}</span>
          <span class="subject">{message.subject}</span>
          if message.trouble is some(trouble) and trouble.ending is none {
            <span class="badge danger">"Open"</span>
          }
          <small>{short_date(message.day)}</small>
        </button>
      </li>
    }
  </ul>
  <Letter key={@shown.id} message={@shown}/>
}

view Letter(message: Message) {
  task mark_read {
    run while tab.visible and session.unread.has(message.id)

    session.mark_read(message.id)
  }

  <article class="letter">
    <header>
      if message.person is some(person) {
        <Portrait person={person} size={52}/>
      } else {
        <span class="director"><Icon name={icons.pound_sterling}/></span>
      }
      <div>
        <h3>{message.subject}</h3>
        <small>
          "{message.sender()}, {message.person?.role else "Finance director"} · {short_date(message.trouble?.symptom.day else message.day)}"
        </small>
      </div>
    </header>
    <p class="body">{message.body}</p>
    if message.reply is some(reply) { <p class="body reply"><b>"Later: "</b>{reply}</p> }
    if message.trouble is some(trouble) {
      <TroubleReport trouble={trouble}/>
      if trouble.ending is none or suggests_tea(session.year, trouble) {
        <TeaButton person={trouble.symptom.job.person}/>
      }
    }
    if message.day < 0 { <p class="muted">"Closed by Len, before your time."</p> }
  </article>
}
