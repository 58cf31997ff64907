.viewer { flex: 1; min-height: 220px }
.viewer :global(.zoomable-frame) { background: #1b1b23; border-radius: 0 }
