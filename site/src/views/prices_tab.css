dl { display: grid; grid-template-columns: max-content 1fr; gap: 0.5rem 1rem; font-variant-numeric: tabular-nums }
dt { margin: 0; color: var(--muted-foreground); font-weight: normal }
dd { margin: 0; color: var(--foreground) }
dt:last-of-type, dd:last-of-type { color: var(--foreground); font-weight: 600 }

/* A phone has room for the increase and the price, and the working has the rest. */
@media (max-width: 40rem) {
  :global(.anniversaries tr > :is(:nth-child(2), :nth-child(4), :nth-child(5))) { display: none }
}
