p { max-width: none; margin: 0 }
.differences { font: 1.05rem/1.5 var(--font-heading) }
small { display: block }

.stakes { display: grid; grid-template-columns: 1fr auto; gap: 0.5rem 1rem }
.stakes dt { margin: 0; color: var(--muted-foreground); font-weight: normal }
.stakes dd { margin: 0; color: var(--foreground); text-align: end }

.doubts { display: grid; grid-template-columns: repeat(auto-fill, minmax(min(17rem, 100%), 1fr)); gap: 0.75rem; margin: 0; padding: 0; list-style: none }
.doubts li { display: grid; margin: 0 }
.doubts button {
  display: grid;
  align-content: space-between;
  justify-content: stretch;
  gap: 0.6rem;
  padding: 0.9rem 1rem;
  border: 1px solid var(--border);
  border-radius: var(--radius);
  text-align: start;
  white-space: normal;
}
.doubts button:hover { border-color: var(--primary-text) }
.doubts strong { color: var(--primary-text); font: 600 1.2rem var(--font-heading) }

@media (max-width: 40rem) {
  :global(.comparison tr > :last-child) { display: none }
}
