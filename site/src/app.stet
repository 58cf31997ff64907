import widgets/tooltips
import ./basement/basement { Basement }
import ./desktop/taskbar { Taskbar }

view Page() {
  <div class="desktop light">
    <main>
      <h1 class="sr-only">"Who Still Uses This"</h1>
      <div class="windows"><Basement/></div>
    </main>
    <Taskbar/>
    <tooltips.Tooltips/>
  </div>
}
