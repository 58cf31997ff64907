/* The zoom buttons have a margin to themselves, so that they cover nothing in the drawing. */
.viewer { flex: 1; min-height: 220px; padding-bottom: 48px; background: #1b1b23 }
.viewer :global(.zoomable-frame) { background: #1b1b23; border-radius: 0 }
.viewer :global(.zoomable-buttons) { bottom: -40px }

@media (min-width: 1000px) {
  .viewer { padding: 0 44px 0 0 }
  .viewer :global(.zoomable-buttons) { right: -38px; bottom: 8px; flex-direction: column }
}
