.picture { display: block; width: 100%; user-select: none }
text { font: bold 18px var(--font-typed); text-anchor: middle }

.wire > path { fill: none; stroke-linecap: round }
.reach { stroke: transparent; stroke-width: 13 }
.outline { stroke: #17161c; stroke-width: 7.5 }
.core { stroke: var(--kind); stroke-width: 3.5 }
.plug rect { fill: var(--kind); stroke: #17161c; stroke-width: 2 }
.pins { stroke: #fff3cf; stroke-width: 2.5 }
.loose > .core { stroke-dasharray: 3 9 }

.disc { fill: #2c2d38; stroke: var(--kind); stroke-width: 3 }
.cable-badge text { fill: #f5efdc; font-size: 21px }
.cable-badge .footnote { font-size: 15px; text-anchor: start }
.dead-end { opacity: 0.45 }
.traffic { fill: #2c2d38; stroke: #17161c; stroke-width: 2.5 }
.traffic.seen { fill: #fffbe0; filter: drop-shadow(0 0 6px #ffe680) }

.socket { fill: #17161c; stroke: var(--kind); stroke-width: 2 }
.nameplate rect { fill: var(--kind); stroke: #17161c; stroke-width: 2 }
.nameplate text { fill: #17161c }
.off .nameplate rect { fill: #2c2d38 }
.off .nameplate text { fill: #a3a3b0; text-decoration: line-through }

.lead { pointer-events: none }
.lead > path { fill: none; stroke: #fff; stroke-width: 3.5 }
.lead > .stripes { stroke: #ef5a2c; stroke-dasharray: 9 }

.choosable { cursor: pointer; outline: none; transition: opacity 0.25s }
.dimmed { opacity: 0.72 }
.dimmed .wire > .core { stroke-opacity: 0.35 }
[aria-pressed="true"] .core { stroke-width: 5 }
[aria-pressed="true"] .outline, :focus-visible > * > .outline { stroke: #fff; stroke-width: 9 }
:is([aria-pressed="true"], .choosable:focus-visible) :is(.disc, .nameplate rect) { stroke: #fff; stroke-width: 4 }

@media (prefers-reduced-motion: no-preference) {
  .wire > path { transition: d 0.5s }
  .plug { transition: transform 0.5s }
}
