// The noticeboard, which is where a silence first shows.
import ../session
import ../story/notices { Notice }
import ../world/calendar { short_date }

pub view Noticeboard() {
  <ul class="cork" aria-label="Notices">
    for notice in notices.pinned(session.year) { <Pinned notice={notice}/> }
  </ul>
}

view Pinned(notice: Notice) {
  <li class="note note-{notice.job.name}" class.stale={notice.is_stale}>
    <h3>{notice.heading}</h3>
    <p>{notice.text}</p>
    <small>"{notice.job.person.title}, {short_date(notice.day)}"</small>
    if notice.is_stale {
      <small class="curling">"Nobody has changed this one."</small>
    }
  </li>
}
