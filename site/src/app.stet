import ./basement/picture { Picture }
import ./desktop/frame { Frame }

view Page() {
  <main class="desktop light">
    <h1 class="sr-only">"Who Still Uses This"</h1>
    <Frame title="Basement"><Picture/></Frame>
  </main>
}
