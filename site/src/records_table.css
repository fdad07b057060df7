del, ins { border-radius: 3px }
del { background: color-mix(in srgb, var(--destructive) 16%, transparent) }
ins { background: color-mix(in srgb, var(--success) 16%, transparent); font-weight: 600 }

.marked { display: inline-flex; flex-wrap: wrap; gap: 0.125rem 0.3rem }
.marked del, .marked ins { padding-inline: 0.2em }
.change { white-space: normal }
.other-part { display: inline-block; overflow-wrap: anywhere }
.note { margin: 0; white-space: pre-wrap }

/* One long word mustn't push the other columns out of sight. */
.record-table :global(td.wrap) { overflow-wrap: anywhere }
