.in-force {
  display: flex;
  gap: 0.625rem;
  padding: 0.75rem 1rem;
  border-radius: var(--radius);
  background: var(--selected);
}

.in-force > :global(svg) { flex: none; margin-top: 0.15rem; color: var(--primary-text) }
.in-force p, .reason { margin: 0 }
.in-force p, .history li, .publish p { overflow-wrap: anywhere }
.reason { white-space: pre-line; overflow-wrap: anywhere }
.publish :global(.figures) { display: grid; grid-template-columns: 1fr 1fr; gap: 1rem }
