.shares { display: flex; gap: 2px; width: min(15rem, 55vw); height: 0.5rem; margin-block: 0.375rem }
.shares > span { border-radius: 1px; background: var(--verdict-color); print-color-adjust: exact }
.row-link { font-weight: 600 }
.overdue.danger { font-weight: 600 }
