.index-panel, .base { display: grid; grid-template-columns: minmax(0, 1fr) }
.index-panel { gap: 1.5rem }
.base { gap: 0.5rem }
h2 { margin: 0; font: 600 1.15rem/1.3 var(--font-heading) }
header, footer { display: flex; flex-wrap: wrap; align-items: baseline; gap: 0.25rem 1rem; margin: 0; padding: 0 }
footer { align-items: center; justify-content: space-between }
header h2 { flex: none; margin: 0; max-width: 100% }
p { margin: 0 }
.overdue ul { margin: 0.25rem 0 0; padding-inline-start: 1.1rem }
.overdue li { margin: 0 }
.key { max-width: none; font-size: 0.8rem }
.key strong { color: var(--primary-text) }

/* It's as tall as the chart, so that the grid stays put when the first figure is typed. */
.unplotted { max-width: 52rem; aspect-ratio: 740 / 243; align-content: center; border-radius: var(--radius); background: var(--muted) }
