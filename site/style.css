@import "stet/look";

@palette { color: #1f5a5c; gray: warm }

:root {
  --font-heading: "Iowan Old Style", "Palatino Linotype", Palatino, Charter, Georgia, serif;
  --radius: 6px;

  /* Amber and blue can be told apart by people who confuse red with green. */
  --under: light-dark(#934a00, #f5b866);
  --under-soft: light-dark(#fdeed3, #42300f);
  --over: light-dark(#2746a8, #a5bcff);
  --over-soft: light-dark(#e2e9fd, #1f2a4d);
  --second: light-dark(#c2365f, #ff93b0);
  --hatch: repeating-linear-gradient(135deg, var(--secondary) 0 4px, transparent 4px 9px);
}

main.flow { max-width: 86rem; --gap: 1.25rem }
.shell > header { padding-inline: max(2.5rem, (100% - 81rem) / 2) }
main.flow section:not(.card) { border-top: 0; padding-top: 0; margin-top: 0 }
.brand { font-family: var(--font-heading); font-size: 1.1rem; white-space: nowrap }

.verdict { font-variant-numeric: tabular-nums; white-space: nowrap }
.verdict.under { color: var(--under); font-weight: 600 }
.verdict.over { color: var(--over); font-weight: 600 }

.estimate { color: var(--muted-foreground); font-style: italic }

.tag {
  margin-inline-end: 0.4em;
  padding: 0 0.35em;
  border: 1px solid color-mix(in srgb, currentColor 40%, transparent);
  border-radius: 3px;
  font-size: 0.65rem;
  letter-spacing: 0.04em;
  text-transform: uppercase;
  vertical-align: 0.08em;
  white-space: normal;
  box-decoration-break: clone;
}

/* A clause's own words are set as they would be in the contract. */
.clause {
  max-width: 62rem;
  padding-inline-start: 0.9rem;
  border-inline-start: 3px solid var(--primary);
  font: 1.05rem/1.5 var(--font-heading);
}

/* A table, with its explanation or its form at the side. */
.beside { display: grid; grid-template-columns: minmax(0, 3fr) minmax(0, 2fr); gap: 1.5rem 2rem; align-items: start }

.margin { display: grid; gap: 0.75rem; max-width: none; padding: 1rem 1.25rem; border-radius: var(--radius); background: var(--muted) }
.margin > * { margin: 0 }
.margin > button { justify-self: start }

@media (max-width: 64rem) {
  .beside { grid-template-columns: minmax(0, 1fr) }
}

dialog.roomy { width: min(44rem, 100vw - 2rem); max-width: none }
dialog .clause { font-size: 0.95rem }

.fields { display: grid; grid-template-columns: repeat(4, minmax(0, 1fr)); gap: 0.75rem; align-items: start }
.fields :is(input, select) { width: 100% }
.span-2 { grid-column: span 2 }
.span-4 { grid-column: 1 / -1 }

/* The reason for a refusal goes under the whole row, and moves no field out of it. */
.fields { grid-auto-flow: dense }
.fields > .field-error { grid-column: 1 / -1 }

@media (max-width: 40rem) {
  .shell > header { padding-inline: 1rem }
  td .tag { display: block; width: fit-content; margin-inline: auto 0 }
  td .price .tag { display: inline; margin-inline: 0 0.4em }
  .fields { grid-template-columns: repeat(2, minmax(0, 1fr)) }
}

/* What's scrolled to stays clear of the phone's bar. */
#clause, #working { scroll-margin-block: 5rem }
