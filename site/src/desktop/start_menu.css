.welcome { width: min(560px, 100vw - 16px); max-width: none }
.read-me { display: grid; gap: 14px; padding: 20px 28px 24px }
hgroup { display: grid; gap: 2px; justify-items: center; text-align: center }
h3 { margin: 0; font: bold clamp(22px, 6vw, 32px) var(--font-heading); outline: none }
p, li { margin: 0 }
.read-me > p { font: 15px/1.55 var(--font-heading) }
ul { display: grid; grid-template-columns: repeat(auto-fit, minmax(200px, 1fr)); gap: 8px; margin: 0; padding: 0; list-style: none }
li { padding: 9px 12px; background: #f3e6bd; border-radius: 3px }
.read-me button { justify-self: center }
