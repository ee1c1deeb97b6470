.board { display: grid; grid-template-columns: 19rem 1fr; align-items: start; gap: 1.5rem; outline: none }

.tray { position: sticky; top: 4.5rem; background: var(--selected) }
.tray progress { width: 100% }
.tray .card-list { min-height: 3.5rem; max-height: max(12rem, 100dvh - 20rem); overflow-y: auto }


/* The list lies over the words, so that the whole box takes a drop. */
.new-pile { display: grid; border: 2px dashed var(--input); border-radius: 12px }
.new-pile > p {
  display: grid;
  grid-area: 1 / 1;
  place-content: center;
  justify-items: center;
  gap: 0.25rem;
  padding: 1rem;
  color: var(--muted-foreground);
  font-size: 0.9rem;
  text-align: center;
}
.new-pile .card-list { position: relative; grid-area: 1 / 1; min-height: 8rem; padding: 0.75rem }

/* It has an outline and no desk, so that it isn't taken for a pile. */
.set-aside { display: grid; gap: 0.6rem; padding: 0.75rem; border: 1px solid var(--input); border-radius: 12px }
.set-aside > * { margin: 0 }
.set-aside > p { font-size: 0.9rem }
.set-aside .card-list { min-height: 3rem }

@media (width < 48rem) {
  .board { grid-template-columns: 1fr }
  .tray { position: static }
  .tray .card-list { max-height: 40dvh }
}
