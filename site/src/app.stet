// The pretend desktop.
import extra/panes { Pane, Panes }
import widgets/dialog
import widgets/tabs
import widgets/tooltips
import ./basement/basement { Basement }
import ./desktop/apps
import ./desktop/dock { Dock }
import ./desktop/escape
import ./desktop/frame { Frame }
import ./desktop/log_window { LogWindow }
import ./desktop/taskbar { Taskbar }
import ./session
import ./upstairs/help_desk { HelpDesk }
import ./upstairs/noticeboard { Noticeboard }
import ./upstairs/staff { Staff }
import ./upstairs/trips { TripReport }

// No handler starts the year again without a yes.
claim before session.start_again() { dialog.confirm returned true }

const side_by_side = [
  Pane { label: "Upstairs", size: 410, least: 320 },
  Pane { label: "Downstairs", least: 480 },
]

view Page() {
  <div class="desktop light" on.keydown.escape={escape.hear(event)}>
    <main>
      <h1 class="sr-only">"Who Still Uses This"</h1>
      <Dock/>
      <div class="windows">
        if apps.is_narrow {
          <OpenApp/>
        } else {
          <Panes panes={side_by_side}>
            view pane(index) {
              if index == 0 { <OpenApp/> } else { <Frame title="Basement"><Basement/></Frame> }
            }
          </Panes>
        }
      </div>
    </main>
    <Taskbar/>
    if session.trip is some(trip) { <TripReport trip={trip}/> }
    <dialog.ConfirmDialog/>
    <tooltips.Tooltips/>
  </div>
}

view OpenApp() {
  <tabs.Panel id="apps" class="open-app">
    <Frame key={apps.current.name} title={apps.current.title}>
      match apps.current {
        :basement => <Basement/>
        :help_desk => <HelpDesk/>
        :noticeboard => <Noticeboard/>
        :staff => <Staff/>
        :log => <LogWindow/>
      }
    </Frame>
  </tabs.Panel>
}
