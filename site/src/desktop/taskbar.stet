// The bar along the bottom, which has the quota, the calendar and the buttons that pass time.
import ../rules/wiring
import ../session
import ../world/calendar { Month, last_day, month_of, short_date, weeks_in_year }
import ../world/machines { quota }

pub view Taskbar() {
  <footer class="taskbar">
    <Quota/>
    <YearStrip/>
    <p class="today" role="status">
      <b>{short_date(min(session.year.today, last_day))}</b>
      <small>"{session.year.weeks_left().with_noun("week", "weeks")} left"</small>
    </p>
    <div class="time-buttons">
      <button on.click={session.wait_for_mail()}>"Wait for mail"</button>
      <button class="primary" on.click={session.play(:wait)}>"Next week"</button>
    </div>
  </footer>
}

view Quota() {
  live off = wiring.count_off(session.year.log)
  live retired = wiring.count_retired(session.year.log)

  <div class="quota">
    <b>"{@retired} of {quota} retired"</b>
    <div class="pips" aria-hidden="true">
      for place in 0..quota {
        <i class.filled={place < @off} class.fudged={@off <= place < @retired}></i>
      }
    </div>
  </div>
}

view YearStrip() {
  <div class="year" aria-hidden="true">
    for month in Month.all {
      mondays =
        List.filled_by(weeks_in_year, week => week * 7).filter(day => month_of(day) == month)
      <div style.flex="{mondays.size}">
        <small>{month.title.first_bytes(3)}</small>
        <div class="pips">
          for monday in mondays {
            <i
              class.past={monday < session.year.today}
              class.now={monday == session.year.today}
            ></i>
          }
        </div>
      </div>
    }
  </div>
}
