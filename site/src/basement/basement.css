.viewer { flex: 1; min-height: 220px }
.viewer :global(.zoomable-frame) { background: #1b1b23; border-radius: 0 }

/* In a row, the zoom buttons would cover the last machine. In a column, they only cover the stairs. */
@media (min-width: 1000px) {
  .viewer :global(:has(> [aria-label="Zoom in"])) { flex-direction: column }
}
