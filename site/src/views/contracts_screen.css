.overview { display: flex; flex-wrap: wrap; justify-content: space-between; align-items: end; gap: 1rem 3rem }

.overview hgroup { flex: 1 1 20rem }

.findings { display: flex; flex-wrap: wrap; gap: 0.5rem 2.5rem; margin: 0 }
.findings dt { color: var(--muted-foreground); font-size: 0.8rem; font-weight: normal }
.findings dd { margin: 0; font: 600 1.6rem/1.2 var(--font-heading) }
.findings .under dd { color: var(--under) }
.findings .over dd { color: var(--over) }
