.meter label { grid-template-columns: minmax(0, 1fr) 6.5rem; gap: 0.75rem; align-items: center }
.meter span { overflow-wrap: anywhere }
.meter small { display: block; font-weight: 400; color: var(--muted-foreground) }
.meter input { grid-column: 2; width: 100%; text-align: right }
