.whereabouts { padding: 1px 8px; border-radius: 5px; background: var(--secondary); font-size: 0.75rem; font-weight: 600 }
.in-season { background: var(--primary); color: var(--primary-foreground) }
