import widgets/tooltips
import ./basement/basement { Basement }
import ./desktop/taskbar { Taskbar }
import ./session
import ./upstairs/trips { TripReport }

view Page() {
  <div class="desktop light">
    <main>
      <h1 class="sr-only">"Who Still Uses This"</h1>
      <div class="windows"><Basement/></div>
    </main>
    <Taskbar/>
    if session.trip is some(trip) { <TripReport trip={trip}/> }
    <tooltips.Tooltips/>
  </div>
}
