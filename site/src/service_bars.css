.service-bars { margin-top: 1rem; padding-top: 1rem; border-top: 1px solid var(--border) }
h2, p { margin: 0 }
ol { display: grid; gap: 0.75rem; margin: 0.75rem 0 0; padding: 0; list-style: none }

li {
  display: grid;
  grid-template: "place run" "track track" / minmax(0, 1fr) auto;
  gap: 0 0.75rem;
  align-items: center;
  margin: 0;
  font-size: 0.8125rem;
}

.place { grid-area: place; display: flex; flex-wrap: wrap; gap: 0 0.375rem; overflow-wrap: anywhere }
.run { grid-area: run; text-align: right; color: var(--muted-foreground); font-variant-numeric: tabular-nums }
.overdue .run { color: var(--destructive); font-weight: 600 }

/* life_bars.css sets the margins, if there are lives to line up with. */
.track, .axis { position: relative; margin-inline: var(--axis-margins, 1rem 1.5rem) }
.axis { height: 0.375rem; margin-block: 0.25rem 2rem; border-top: 1px solid var(--border) }

.track { grid-area: track; display: flex; align-items: center; min-height: 1.25rem }
.within, .beyond { flex: none; height: 0.75rem; print-color-adjust: exact }
.within { background: var(--primary) }
.beyond { background: var(--destructive) }
.limit { position: absolute; inset-block: 0; border-left: 2px solid var(--foreground); translate: -50% }

/* The arrow hangs outside the axis, and the teeth before it bite into the bar's end. */
.cut { position: absolute; left: 100%; display: flex; align-items: center; font-size: 1rem }

.cut::before {
  content: "";
  position: absolute;
  right: 100%;
  width: 0.375rem;
  height: 0.75rem;
  background: var(--background);
  clip-path: polygon(100% 0, 0 0, 80% 25%, 0 50%, 80% 75%, 0 100%, 100% 100%);
  print-color-adjust: exact;
}
