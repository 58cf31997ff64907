.farewell { width: min(1180px, 100vw - 20px); max-width: none; max-height: calc(100dvh - 24px) }
.leaves { display: grid; grid-template-columns: 370px 1fr; background: #fffcf3; border-radius: 6px }

.front {
  display: grid;
  gap: 14px;
  align-content: center;
  padding: 26px;
  background: linear-gradient(90deg, transparent 92%, #0000000f);
  border-right: 1px solid var(--rule);
}

h2 { margin: 0; font: italic 28px var(--font-heading); text-align: center; outline: none }
p, ul, li { margin: 0; padding: 0; list-style: none }
.verdict { font: bold 17px var(--font-heading); text-align: center; text-wrap: balance }
.totals { display: grid; grid-template-columns: auto auto; gap: 2px 28px; justify-content: center; color: var(--faint-ink) }

.signatures {
  display: grid;
  grid-template-columns: repeat(auto-fill, minmax(205px, 1fr));
  gap: 16px 28px;
  align-content: space-evenly;
  padding: 28px 32px;
}

/* Everyone has their own pen, and nobody writes straight. */
.signatures li { font: italic 15px/1.4 "Segoe Print", "Bradley Hand", var(--font-heading); color: #22418f; rotate: -1.5deg }
.signatures li:nth-child(4n + 2) { color: var(--ink); rotate: 1.2deg }
.signatures li:nth-child(4n + 3) { color: #1d6446; rotate: -0.5deg }
.signatures li:nth-child(4n) { color: #7d2f6d; rotate: 2deg }
.signatures b { display: block; margin-top: 3px }
.postscript { font-size: 13px }
.signatures small { display: block; font: 11.5px/1.7 var(--font-sans); color: var(--faint-ink) }
.signatures .director { grid-column: 1 / -1; font: 14px var(--font-typed); color: var(--ink); rotate: none; animation-delay: 2600ms }

.unsigned {
  padding: 20px 14px;
  font: 12.5px var(--font-sans);
  color: var(--faint-ink);
  text-align: center;
  border: 1px dashed #b9ae97;
  border-radius: 6px;
}

@media (prefers-reduced-motion: no-preference) {
  :where(.signatures) li { animation: sign 0.7s backwards }
}

@keyframes sign { from { opacity: 0 } }

@media (max-width: 759px) {
  .leaves { grid-template-columns: 1fr }
  .front { background: none; border-right: 0; border-bottom: 1px solid var(--rule) }
}
