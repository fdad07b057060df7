.service-bars { margin-top: 2rem; padding-top: 1rem; border-top: 1px solid var(--border) }
h2, p { margin: 0 }
ol { display: grid; margin: 0.75rem 0; padding: 0; list-style: none }

li {
  display: grid;
  grid-template: "place track run" / 10rem minmax(0, 1fr) 12rem;
  gap: 0 0.75rem;
  align-items: center;
  margin: 0;
  font-size: 0.8125rem;
}

.place { grid-area: place; display: flex; flex-wrap: wrap; gap: 0 0.375rem; overflow-wrap: anywhere }
.run { grid-area: run; text-align: right; color: var(--muted-foreground); font-variant-numeric: tabular-nums }
.overdue .run { color: var(--destructive); font-weight: 600 }

.track { grid-area: track; position: relative; display: flex; align-items: center; align-self: stretch; min-height: 1.75rem }
.within, .beyond { flex: none; height: 0.75rem; print-color-adjust: exact }
.within { background: var(--primary) }
.beyond { background: var(--destructive) }
.limit { position: absolute; inset-block: 0; border-left: 2px solid var(--foreground); translate: -50% }

@media (max-width: 50rem) {
  ol { gap: 0.5rem }
  li { grid-template: "place run" "track track" / minmax(0, 1fr) auto }
  .track { min-height: 1.25rem }
}
