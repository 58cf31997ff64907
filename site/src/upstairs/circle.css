.circle { flex: none; width: 100%; max-height: min(48%, 360px); min-height: 250px; background: #fff }
.favour { fill: none; stroke: #1f6668; stroke-width: 6 }
.friendship { fill: none; stroke: #d8566a; stroke-width: 2.5 }
.acquaintance { fill: none; stroke: #a59c89; stroke-width: 1.5; stroke-dasharray: 4 3 }

.key {
  display: flex;
  flex: none;
  flex-wrap: wrap;
  gap: 2px 14px;
  justify-content: center;
  margin: 0;
  padding: 2px 8px 6px;
  font-size: 12px;
  list-style: none;
  background: #fff;
  border-bottom: 2px solid var(--ink);
}

.key li { display: flex; gap: 5px; align-items: center; margin: 0 }
.key svg { width: 26px; height: 12px }

.colleague { cursor: pointer; outline: none }
.colleague:not(.met) .face { filter: grayscale(1); opacity: 0.7 }
.ring { fill: #fff; stroke-width: 3 }
.colleague:hover .ring { stroke: var(--highlight) }
.colleague:is([aria-pressed="true"], :focus-visible) .ring { stroke: var(--ink) }

text { font-size: 12.5px; text-anchor: middle; fill: var(--ink); stroke: #fff; stroke-width: 4; paint-order: stroke }
