// The bar along the bottom, which has the quota, the calendar and the buttons that pass time.
import ../rules/wiring
import ../session
import ../upstairs/card { FarewellCard }
import ../world/calendar { Month, last_day, month_of, short_date, weeks_in_year }
import ../world/machines { quota }
import ./apps
import ./once_button { OnceButton }
import ./start_menu { StartMenu }

pub view Taskbar() {
  <footer class="taskbar">
    <StartMenu/>
    <Quota/>
    <YearStrip/>
    <p class="today" role="status">
      <b>{short_date(min(session.year.today, last_day))}</b>
      <small>"{session.year.weeks_left().with_noun("week", "weeks")} left"</small>
    </p>
    <div class="time-buttons">
      if session.year.is_over() { <Ending/> } else { <Waiting/> }
    </div>
  </footer>
}

view Waiting() {
  fn wait_for_mail() {
    session.wait_for_mail()
    apps.open(:help_desk)
  }

  <OnceButton on.press={wait_for_mail()}>"Wait for mail"</OnceButton>
  <button class="primary" on.click={session.play(:wait)}>"Next week"</button>
}

// The card opens by itself, once the report of any last trip has been read.
view Ending() {
  var is_card_open = true

  fn close_card() {
    @is_card_open = false
    apps.open(:log)
  }

  <button on.click={start_menu.start_again()}>"Play again"</button>
  <button class="primary" on.click={@is_card_open = true}>"Your card"</button>
  if @is_card_open and session.trip is none { <FarewellCard on.close={close_card()}/> }
}

view Quota() {
  live off = wiring.count_off(session.year.log)
  live retired = wiring.count_retired(session.year.log)

  <div class="quota">
    <b>"{@retired} of {quota} retired"</b>
    <div class="pips" aria-hidden="true">
      for place in 0..quota {
        <i class.filled={place < @off} class.fudged={@off <= place < @retired}></i>
      }
    </div>
  </div>
}

view YearStrip() {
  <div class="year" aria-hidden="true">
    for month in Month.all {
      mondays =
        List.filled_by(weeks_in_year, week => week * 7).filter(day => month_of(day) == month)
      <div style.flex="{mondays.size}">
        <small>{month.title.first_bytes(3)}</small>
        <div class="pips">
          for monday in mondays {
            <i
              class.past={monday < session.year.today}
              class.now={monday == session.year.today}
            ></i>
          }
        </div>
      </div>
    }
  </div>
}
