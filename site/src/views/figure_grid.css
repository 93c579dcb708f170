:global(.figures) { max-height: 70vh }
:global(.figures .row-year) { color: var(--muted-foreground) }
:global(.figures td) { border-inline-end: 1px solid var(--border) }
.figure { display: block; min-height: 1lh; font-variant-numeric: tabular-nums }
.read { color: var(--primary-text); font-weight: 700 }
.restated { color: var(--muted-foreground); font-weight: normal; text-decoration: line-through }
.wanted { color: var(--under); font-style: italic; font-weight: normal }
:global(td):has(> .wanted) { background: var(--under-soft) }

/* The months share the width equally, where the table would give what's spare to December. */
:global(.figures :is(col, th):not(:first-child)) { width: auto !important }

/* A click focuses the grid, which would scroll all of it into view and so move another cell under
   the pointer. A browser leaves alone something that reaches past both edges of the window. */
:global(.figures:hover), :global(.figures:hover table) { scroll-margin-block: 100vh }
:global(.figures.figures :is(td, th):last-child) { padding-inline-end: 0.75rem }

/* These sit at the end of the line on which the grid says what it has just done. */
.more-years { justify-self: end; margin-top: -3rem }
