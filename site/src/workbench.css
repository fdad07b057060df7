.controls label { display: flex; align-items: center; gap: 0.5rem; margin-right: 0.5rem; font-size: 1.125rem; font-weight: 600 }
.controls input { width: 6.5rem; font-size: 1.125rem; font-weight: 600; text-align: right }

.cost { --verdict-color: var(--warning-mark) }
.figures > div { padding: 0 0 0 0.75rem; border: 0; border-left: 4px solid var(--verdict-color) }
.figures dd { font-variant-numeric: tabular-nums }
