.logbook { display: grid; grid-template-rows: auto minmax(0, 1fr); gap: 10px; min-height: 0; padding: 12px }
.log-table { max-height: 100% }
.logbook :global(td) { padding: 7px 8px; vertical-align: top }
.logbook :global(th) { padding-inline: 8px }
.log-cell { font: 13px var(--font-typed); white-space: nowrap }
.deed { font-weight: bold; white-space: normal }
.symptoms { margin: 2px 0 0; font-size: 12.5px; color: var(--alarm); white-space: pre-line }
