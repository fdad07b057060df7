.shares { display: flex; gap: 2px; width: 15rem; max-width: 100%; height: 0.5rem; margin-block: 0.375rem }
.shares > span { border-radius: 1px; background: var(--verdict-color); print-color-adjust: exact }
.row-link { font-weight: 600 }
