.counting { display: grid; grid-template-columns: repeat(auto-fit, minmax(12rem, 1fr)); gap: 1.5rem }
.counting > div { padding-left: 0.75rem; border-left: 4px solid var(--verdict-color) }
dt { color: var(--foreground); font-weight: 600 }
dd { margin: 0.25rem 0 0; color: var(--muted-foreground) }
