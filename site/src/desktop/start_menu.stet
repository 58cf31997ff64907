// The menu in the corner of the desktop, and the note that explains the game.
import icons { Icon }
import widgets/dialog
import widgets/menus
import ../basement/selection
import ../session
import ./apps
import ./frame { Frame }

pub view StartMenu() {
  var is_note_open = session.year.today == 0 and session.year.log.is_empty()

  <menus.Menu aria-label="Menu">
    view label() { <Icon name={icons.umbrella}/> }
    <menus.MenuItem on.click={@is_note_open = true}>"How to play"</menus.MenuItem>
    <menus.MenuItem on.click={start_again()}>"Start the year again"</menus.MenuItem>
  </menus.Menu>
  if @is_note_open { <LensNote on.close={@is_note_open = false}/> }
}

pub action start_again() {
  skip if running

  is_sure = await dialog.confirm(
    "Start the year again?",
    detail: "Your log will be thrown away, and nobody will remember you.",
    accept: "Back to January",
    is_destructive: true,
  )
  if not is_sure { return }
  session.start_again()
  selection.choose(none)
  apps.open(:help_desk)
}

view LensNote(on.close) {
  <dialog.Dialog class="bare welcome" aria-label="How to play" on.close={on.close()}>
    <Frame title="READ_ME.TXT">
      <div class="read-me">
        <hgroup>
          <img src="/umbrella.svg" alt="" width="60" height="60"/>
          <h3 tabindex="-1" autofocus>"Who Still Uses This"</h3>
          <p>"Marlow & Daughters, umbrella makers. January 1999."</p>
        </hgroup>
        <p>
          "To the new technician. They want half my basement switched off by New Year. Pulling a plug takes no time at all. Everything else does, and you've only 52 weeks."
        </p>
        <ul>
          <li><b>"Trace"</b>" a cable to see who's on the end. Some only wake up once a year."</li>
          <li>
            <b>"Reroute"</b>
            " it to a free socket of the same colour. Unplug dead cables to make room."
          </li>
          <li>
            <b>"Go up for tea."</b>
            " If you know that you've cut someone off, you can look for another way together."
          </li>
          <li><b>"Quietly spare"</b>" one machine. Under my dust sheet, it passes for retired."</li>
        </ul>
        <p>
          "People will forgive a thing breaking once, but not twice. They give you a fortnight. Some won't complain, so keep an eye on the noticeboard. Yours, Len."
        </p>
        <button class="primary" on.click={on.close()}>"Clock in"</button>
      </div>
    </Frame>
  </dialog.Dialog>
}
