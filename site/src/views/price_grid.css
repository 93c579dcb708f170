.price-grid { display: grid; gap: 0.6rem; grid-template-columns: minmax(0, 1fr) }
.price-grid :global(td.year) { padding: 2px }

.contract, .price { display: grid; line-height: 1.35 }
.contract { width: 100%; min-width: 8.5rem; max-width: 16rem; gap: 0; padding-inline: 0.6rem; border-inline-start: 3px solid transparent; border-radius: 0; justify-content: start; justify-items: start; text-align: start }
.contract strong { max-width: 100%; overflow: hidden; text-overflow: ellipsis }
.contract[aria-current="true"] { border-color: var(--primary); color: var(--primary-text) }
.price[aria-current="true"] { box-shadow: inset 0 0 0 2px var(--primary-text) }
button.price:hover { box-shadow: inset 0 0 0 1px var(--primary-text) }
small { color: var(--muted-foreground); font-size: 0.75rem }

.price {
  width: 100%;
  padding: 0.45rem 0.6rem;
  border-radius: 4px;
  font-variant-numeric: tabular-nums;
  text-align: end;
  justify-content: end;
  justify-items: end;
  gap: 0;
}

.under { background: var(--under-soft); color: var(--under) }
.over { background: var(--over-soft); color: var(--over) }
.under.over { background: linear-gradient(135deg, var(--under-soft) 50%, var(--over-soft) 50%) }
.under small, .over small { color: inherit }
.provisional { background: var(--hatch); color: var(--muted-foreground); font-style: italic }
.doubtful { color: var(--second); font-style: italic }
.doubtful:not(:focus-visible) { outline: 1px dashed; outline-offset: -1px }
.doubtful small { color: inherit }
.swatch.doubtful { border: 0 }

footer, .legend { display: flex; flex-wrap: wrap; align-items: center; gap: 0.4rem 1.25rem }
footer { justify-content: space-between; margin: 0; padding: 0; color: var(--muted-foreground); font-size: 0.8rem }
footer label { font-size: inherit; font-weight: normal }
.legend { margin: 0; padding: 0; list-style: none }
.legend li { display: flex; align-items: center; gap: 0.4rem; margin: 0 }
.swatch { width: 1.1rem; height: 0.8rem; border: 1px solid currentColor; border-radius: 3px }

/* With many years, the grid scrolls sideways between the names and what was found. */
@media (min-width: 40.01rem) {
  .contract { white-space: nowrap }
  .price-grid :global(tr > :last-child) {
    position: sticky;
    inset-inline-end: 0;
    background: var(--row-background, var(--background));
    box-shadow: -1px 0 var(--border), 12px 0 var(--row-background, var(--background));
  }
}
