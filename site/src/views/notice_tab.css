.letter {
  padding: clamp(1rem, 4vw, 3rem);
  border: 1px solid var(--border);
  background: white;
  box-shadow: 0 2px 10px rgb(0 0 0 / 8%);
  color: #1c1917;
  font: 1rem/1.55 var(--font-heading);
  overflow-wrap: anywhere;
}

.letter h3 { margin: 0 0 1rem; font: 600 1.6rem/1.2 var(--font-heading) }
.letter h4 { margin: 1.4rem 0 0.4rem; font: 600 1.05rem var(--font-heading); break-after: avoid }
.head { display: grid; max-width: none; margin: 0; padding-bottom: 1rem; border-bottom: 1px solid }
ol { margin: 0; padding-inline-start: 2rem }
li { margin: 0.5rem 0; break-inside: avoid }
dl { display: grid; grid-template-columns: max-content 1fr; gap: 0.1rem 1rem; margin: 0.35rem 0 0.75rem }
dt, dd { margin: 0; color: inherit; font: inherit; font-size: 0.9rem }
dt { color: #57534e; font-style: italic }

.options { position: sticky; top: 5rem }

@media (max-width: 64rem) {
  .options { position: static; order: -1 }
}

/* While a notice is open, it's all that's printed. */
@media print {
  :global(body:has(.letter) :not(:has(.letter), .letter, .letter *)) { display: none !important }
  :global(body :has(.letter)) { display: block !important; margin: 0 !important; padding: 0 !important; border: 0 !important; box-shadow: none !important }
  .letter { padding: 0; border: 0; box-shadow: none }
}
