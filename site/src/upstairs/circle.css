.circle { flex: none; width: 100%; max-height: min(48%, 360px); min-height: 250px; background: #fff; border-bottom: 2px solid var(--ink) }
.friendship { fill: none; stroke: #d8566a; stroke-width: 4 }
.acquaintance { fill: none; stroke: #a59c89; stroke-width: 1.5; stroke-dasharray: 4 3 }

.colleague { cursor: pointer; outline: none }
.colleague:not(.met) .face { filter: grayscale(1); opacity: 0.7 }
.ring { fill: #fff; stroke-width: 3 }
.colleague:hover .ring { stroke: var(--highlight) }
.colleague:is([aria-pressed="true"], :focus-visible) .ring { stroke: var(--ink) }

text { font-size: 12.5px; text-anchor: middle; fill: var(--ink); stroke: #fff; stroke-width: 4; paint-order: stroke }
