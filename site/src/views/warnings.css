.example-note {
  max-width: none;
  margin: -0.75rem 0 1.25rem;
  padding: 0.45rem 0.9rem;
  border-radius: var(--radius);
  background: var(--muted);
  color: var(--muted-foreground);
  font-size: 0.85rem;
}

.unreadable { display: flex; flex-wrap: wrap; align-items: center; justify-content: space-between; gap: 0.5rem 1rem }
.unreadable p { flex: 1 1 16rem; max-width: none; margin: 0 }
