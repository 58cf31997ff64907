// The desktop's icons.
import icons { Icon }
import widgets/tabs
import ../session
import ./apps { App }

pub view Dock() {
  <nav class="dock">
    <tabs.Tabs
      id="apps"
      aria-label="Programs"
      items={apps.listed}
      selected={apps.current}
      is_vertical={not apps.is_narrow}
      on.select={apps.open(value)}
    >
      view label(app) {
        <span class="tile tile-{app.name}"><AppIcon app={app}/></span>
        <span class="name">{app.title}</span>
        if app == :help_desk and not session.unread.is_empty() {
          <span class="count">"{session.unread.size}"<span class="sr-only">" unread"</span></span>
        }
      }
    </tabs.Tabs>
  </nav>
}

view AppIcon(app: App) {
  match app {
    :basement => <Icon name={icons.cable}/>
    :help_desk => <Icon name={icons.inbox}/>
    :noticeboard => <Icon name={icons.pin}/>
    :staff => <Icon name={icons.coffee}/>
    :log => <Icon name={icons.notebook_pen}/>
  }
}
