.example-note { max-width: none; margin: -1rem 0 0; color: var(--muted-foreground); font-size: 0.85rem }
