.controls { align-items: center; margin-block: 1.75rem 1.25rem }
.controls label { display: flex; align-items: center; gap: 0.5rem; margin-right: 0.5rem; font-size: 1.125rem; font-weight: 600 }
.controls > button.small { height: auto; max-width: 100%; white-space: normal; overflow-wrap: anywhere; text-align: start }
.controls input { width: 6.5rem; font-size: 1.125rem; font-weight: 600; text-align: right }

/* The warning takes no room, so that no button moves from under a click as it goes. */
.interval-field { position: relative }
.interval-field > div { position: absolute; bottom: 100%; width: max-content; max-width: 92vw; font-size: 0.8125rem }

.figures > div { padding: 0 0 0 0.75rem; border: 0; border-left: 4px solid var(--verdict-color) }
.figures dd { font-variant-numeric: tabular-nums }

.drawings { display: grid; gap: 2rem 3rem; align-items: start }

@media (min-width: 62rem) {
  .drawings { grid-template-columns: minmax(0, 1fr) 20rem }
}

@media (max-width: 40rem) {
  .controls label { font-size: 1rem }
  .controls :global(.primary) { width: 100% }
  .figures dt { font-size: 0.8125rem }
}
