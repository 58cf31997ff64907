// The noticeboard, which is where a silence first shows.
import ../session
import ../story/notices { Notice }
import ../story/rota { rota }
import ../world/calendar { short_date }

pub view Noticeboard() {
  <ul class="cork" aria-label="Notices">
    <Rota/>
    for notice in notices.pinned(session.year) { <Pinned notice={notice}/> }
  </ul>
}

view Rota() {
  <li class="rota">
    <h3>"Rota: too busy to lend a hand"</h3>
    <ul>
      for duty in rota() {
        <li><b>"{duty.month.title}: "</b>"{duty.helper.title} is {duty.reason}."</li>
      }
    </ul>
  </li>
}

view Pinned(notice: Notice) {
  <li class="note note-{notice.job.name}" class.stale={notice.is_stale}>
    <h3>{notice.heading}</h3>
    <p>{notice.text}</p>
    <small>"{notice.job.person.title}, {short_date(notice.day)}"</small>
    if notice.is_stale {
      <small class="curling">"Nobody has changed this one."</small>
    }
  </li>
}
