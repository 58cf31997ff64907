// A window on the pretend desktop.
pub view Frame(title: Str, children: view()) {
  <section class="frame" aria-label="{title} window">
    <header><h2>{title}</h2></header>
    <div class="contents">children()</div>
  </section>
}
