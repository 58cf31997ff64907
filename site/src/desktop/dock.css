.dock :global([role="tablist"]) { display: flex; gap: 14px; overflow: visible; border: 0; box-shadow: none }

.dock :global([role="tab"]) {
  position: relative;
  display: grid;
  gap: 6px;
  place-content: start center;
  justify-items: center;
  width: 82px;
  height: auto;
  margin: 0;
  padding: 4px 0;
  background: none;
  border: 0;
  box-shadow: none;
}

.tile {
  display: grid;
  place-items: center;
  width: 48px;
  height: 44px;
  color: var(--ink);
  border: 2px solid;
  border-radius: 6px;
  box-shadow: 3px 3px 0 #0004, inset 2px 2px 0 #fff8;
}

.tile :global(svg) { width: 26px; height: 26px }
.tile-basement { background: #b9bacb }
.tile-help_desk { background: #f2c66d }
.tile-noticeboard { background: #f2a9a0 }
.tile-staff { background: #a5d9b0 }
.tile-log { background: #a9cdf0 }

.name { padding: 0 4px; font-size: 12px; color: #fff; border-radius: 2px }
:global([aria-selected="true"]) .name { color: var(--ink); background: var(--paper) }

.count {
  position: absolute;
  top: -3px;
  left: calc(50% + 12px);
  min-width: 22px;
  font: bold 12px/18px var(--font-sans);
  color: #fff;
  text-align: center;
  background: var(--alarm);
  border: 2px solid var(--ink);
  border-radius: 11px;
}

@media (max-width: 999px) {
  .dock :global([role="tablist"]) { gap: 0 }
  .dock :global([role="tab"]) { flex: 1; width: 0; gap: 4px; padding: 0 }
  .tile { width: 42px; height: 36px }
}
