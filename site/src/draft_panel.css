.deck {
  display: grid;
  grid-template-columns: repeat(auto-fill, minmax(12.5rem, 1fr));
  gap: 0.75rem;
  padding: 0;
  font-size: 0.95rem;
  list-style: none;
}
.deck > li { display: flex; align-items: start; gap: 0.25rem; padding-inline-end: 0.25rem }
.card-buttons { display: grid; color: var(--muted-foreground) }
.add-cards { gap: 0.5rem; max-width: none }

dl { display: grid; gap: 0.25rem }
dt { color: var(--muted-foreground); font-size: 0.9rem }
dd { margin: 0 0 0.75rem; white-space: pre-line; overflow-wrap: anywhere }
