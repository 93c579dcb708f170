.chart { display: grid; gap: 0.25rem; max-width: 52rem; margin: 0 }
.chart > svg { width: 100%; height: auto; overflow: visible }
text { fill: var(--muted-foreground); font-size: 11px; font-variant-numeric: tabular-nums }
.level { text-anchor: end }
.year { text-anchor: middle }
.rule { stroke: var(--border) }

.line { fill: none; stroke: var(--primary-text); stroke-width: 3; stroke-linecap: round; stroke-linejoin: round }
.style-other, .style-faint, .style-other_doubtful { stroke: var(--second); stroke-width: 1.5 }
.style-provisional, .style-doubtful { stroke-width: 2 }
.style-provisional, .style-faint { stroke-dasharray: 3 5 }
.style-doubtful, .style-other_doubtful { stroke-dasharray: 8 4 0 4 }

figcaption { display: flex; flex-wrap: wrap; justify-content: center; gap: 0.25rem 1.25rem; margin: 0; color: var(--muted-foreground); font-size: 0.8rem }
figcaption span { display: flex; align-items: center; gap: 0.35rem }
figcaption svg { width: 24px; height: 8px }

/* The chart shrinks on a phone, so its labels are made larger to match. */
@media (max-width: 40rem) {
  text { font-size: 15px }
  .broad text { font-size: 21px }
}
