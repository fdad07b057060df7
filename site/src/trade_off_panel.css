h2 { line-height: 2rem }
.curve { display: grid; gap: 0.375rem; margin: 0 }
figcaption, .axis { display: flex; justify-content: space-between; align-items: baseline }
figcaption { color: var(--foreground); font-size: 0.875rem }
small { color: var(--muted-foreground) }

.drawing { position: relative; height: 5.5rem; border-bottom: 1px solid var(--input) }
svg { display: block; width: 100%; height: 100%; overflow: visible }

polygon {
  fill: color-mix(in srgb, var(--verdict-color) 20%, transparent);
  stroke: var(--verdict-color);
  stroke-width: 1.5;
  stroke-linejoin: round;
  vector-effect: non-scaling-stroke;
}

.line { position: absolute; top: 0; bottom: 0; border-left: 1px solid var(--foreground) }

.dot {
  position: absolute;
  width: 0.625rem;
  height: 0.625rem;
  translate: -55% 50%;
  border-radius: 50%;
  background: var(--foreground);
}

h3 { margin: 0.25rem 0 0; font-size: 0.875rem }
.candidates { display: grid; gap: 0.25rem }

.candidates button {
  display: grid;
  grid-template-columns: minmax(4.25rem, max-content) max-content 1fr;
  gap: 0.5rem;
  align-items: baseline;
  padding: 0.375rem 0.625rem;
  border: 1px solid var(--border);
  border-radius: var(--radius);
  font-variant-numeric: tabular-nums;
}

.candidates button:hover { background: var(--secondary) }
.candidates button[aria-pressed=true] { border-color: var(--ring); background: var(--selected) }
.candidates small { text-align: right }
