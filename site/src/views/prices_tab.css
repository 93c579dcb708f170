.estimate { color: var(--muted-foreground); font-style: italic }

.working { display: grid; gap: 0.75rem; padding: 1rem 1.25rem; border-radius: var(--radius); background: var(--muted) }
.working > * { margin: 0 }
dl { display: grid; grid-template-columns: max-content 1fr; gap: 0.5rem 1rem; font-variant-numeric: tabular-nums }
dt { margin: 0; color: var(--muted-foreground); font-weight: normal }
dd { margin: 0; color: var(--foreground) }
dt:last-of-type, dd:last-of-type { color: var(--foreground); font-weight: 600 }
