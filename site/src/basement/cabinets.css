.cabinet { stroke: #17161c; stroke-width: 2; transition: filter 0.7s }
.cabinet.off { filter: grayscale(0.85) brightness(0.42) }
.shade { fill: #0002; stroke: none }
.dark { fill: #22232a; stroke: none }
.pale { fill: #f5efdc; stroke-width: 1.5 }
.drawer { fill: #0001; stroke-width: 1.2 }
.fine { fill: none; stroke: #a39c8a; stroke-width: 1.5 }
.keys { stroke: #34323a; stroke-width: 5.5; stroke-dasharray: 6 2 }
.vents { stroke: #0007; stroke-width: 3; stroke-linecap: round }
.phosphor { stroke: #7dffa3; stroke-width: 3; stroke-dasharray: 9 2 4 2 }
.spokes { fill: none; stroke: #54463c; stroke-width: 9; stroke-dasharray: 10.47 }
.hours { fill: none; stroke-width: 5; stroke-dasharray: 1.66 13 }
.hand { fill: none; stroke-width: 3; stroke-linecap: round }
.second-hand { stroke: var(--alarm); stroke-width: 1.5 }
.pendulum { fill: #e3b552; stroke: #b98a2e; stroke-width: 3 }
.dust-sheet { fill: #ece6d6; stroke: #17161c; stroke-width: 2 }

.lamp { fill: #8dffa9; stroke: none }
.lamp.amber { fill: #ffc24d }
.off .lamp { fill: #444 }
.off .phosphor { stroke: none }

@media (prefers-reduced-motion: no-preference) {
  .lamp { animation: blink steps(1) infinite }
  .turning { animation: turn 20s steps(20) infinite }
  .pendulum { animation: swing 1s ease-in-out infinite alternate }
  .off .lamp, .off .pendulum { animation-name: none }
  .off .turning { animation-play-state: paused }
}

@keyframes blink { 65% { opacity: 0.2 } }
@keyframes turn { to { rotate: 360deg } }
@keyframes swing { from { rotate: -13deg } to { rotate: 13deg } }
