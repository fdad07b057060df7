.badge { margin-inline-end: 0.25rem }

/* One long word mustn't push the other columns out of sight. */
.entry-table :global(td.wrap) { overflow-wrap: anywhere }
