@import "stet/look";

@palette { color: #1f6668; gray: warm }

:root {
  --radius: 3px;
  --font-size: 14px;
  --font-sans: Tahoma, "Lucida Grande", "Liberation Sans", sans-serif;
  --font-heading: Georgia, "DejaVu Serif", serif;
  --font-typed: "Courier New", "Liberation Mono", monospace;

  --ink: #26232b;
  --faint-ink: #655d55;
  --rule: #d9cfb9;
  --paper: #fbf6e9;
  --chrome: #e6dcc5;
  --wallpaper: #2c6e70;
  --highlight: #ffd970;
  --alarm: #b3372b;
  --good: #2c6b3f;
}

body { margin: 0; color: var(--ink); background: var(--wallpaper) }

/* Cables, sockets and labels share a color for each kind of machine. */
.kind-print { --kind: #f2b13d }
.kind-records { --kind: #6db3f2 }
.kind-phone { --kind: #74d18c }
.kind-clock { --kind: #f28ba8 }

/* Buttons stand proud of the window, as they did in 1999. */
button:not(.plain, .link, .ghost, [role], th *) { border: 1.5px solid var(--ink); box-shadow: 2px 2px 0 #0003 }
button:not(.plain, .link, .ghost, [role], th *):active { box-shadow: none }
button small { font-weight: normal; color: inherit; opacity: 0.8 }

/* A dialog that draws its own window or card. */
dialog.bare { padding: 0; color: var(--ink); background: none; border: 0; box-shadow: none }
dialog::backdrop { background: #10282ab8 }
