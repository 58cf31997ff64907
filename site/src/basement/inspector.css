.inspector {
  display: flex;
  flex: none;
  flex-direction: column;
  gap: 7px;
  min-height: 190px;  /* What a cut would stop can take two rows before the panel has to grow. */
  padding: 10px 14px;
  overflow: auto;
  border-top: 2px solid var(--ink);
  outline: none;
}

header, .actions { display: flex; flex-wrap: wrap; gap: 6px 8px; align-items: center }
.actions { margin-left: auto }
h3 { margin: 0; font-size: 18px }
p, ul, ol, li { margin: 0; padding: 0; list-style: none }

.tag {
  padding: 2px 9px 2px 16px;
  font: italic 13px var(--font-heading);
  background: #ecd9a8;
  clip-path: polygon(9px 0, 100% 0, 100% 100%, 9px 100%, 0 50%);
}

.would-stop { padding-left: 8px; line-height: 18px; border-left: 4px solid #c98a12 }
.would-stop.harmful { border-color: var(--alarm) }
.would-stop.harmless { border-color: var(--good) }

.hints, .sockets { display: grid; gap: 5px 22px }
.hints { grid-template-columns: repeat(auto-fit, minmax(180px, 1fr)); color: var(--faint-ink) }
.hints b { color: var(--ink) }
.sockets { grid-template-columns: repeat(auto-fill, minmax(min(100%, 330px), 1fr)); font-size: 13px }

@media (max-width: 999px) {
  .inspector { min-height: 230px }
  .actions { width: 100% }
}
