@import "stet/look";

@palette { color: #24508f; gray: warm }

:root {
  --font-size: 16px;
  --font-heading: Charter, "Bitstream Charter", Georgia, serif;
  --radius: 8px;

  /* Cards look like index cards, and lie on a desk. */
  --paper: light-dark(#fffefa, #2d2b28);
  --desk: light-dark(#f3f0e9, #211f1d);
  --card-edge: light-dark(#c9694f, #b8725d);
}

h1 { overflow-wrap: anywhere }
main.full-width { max-width: 100rem }

.hint { display: flex; align-items: baseline; gap: 0.5rem; color: var(--muted-foreground); font-size: 0.9rem }
.hint svg { flex: none; translate: 0 0.15em }

.tiles {
  display: grid;
  grid-template-columns: repeat(auto-fill, minmax(min(19rem, 100%), 1fr));
  gap: 1rem;
  padding: 0;
  list-style: none;
}
.tile { position: relative; display: flex; flex-direction: column; align-items: start; gap: 0.6rem; overflow-wrap: anywhere }
.tile > * { margin: 0 }
.tile h2 { font-size: 1.35rem }
.tile h2 a { color: inherit; text-decoration: none }
.tile h2 a::after { content: ""; position: absolute; inset: 0 }
.tile:has(h2 a):hover { border-color: var(--ring) }
.tile > :last-child { margin-top: auto }

.onward { display: flex; align-items: center; gap: 0.4rem; color: var(--primary-text); font-weight: 600 }

.index-card, .card-list > li {
  padding: 0.6rem 0.75rem;
  border: 1px solid var(--border);
  border-top: 3px solid var(--card-edge);
  border-radius: 6px;
  background: var(--paper);
  box-shadow: 0 1px 2px #0001;
}

.piles {
  display: grid;
  grid-template-columns: repeat(auto-fill, minmax(min(17rem, 100%), 1fr));
  align-items: start;
  gap: 1rem;
}
.pile { display: grid; grid-template-columns: minmax(0, 1fr); gap: 0.6rem; padding: 0.75rem; border-radius: 12px; background: var(--desk) }
.pile-top { display: flex; align-items: center; gap: 0.25rem }
.pile-top > :first-child { flex: 1; min-width: 0; margin: 0; overflow-wrap: anywhere }
.card-list { display: grid; align-content: start; gap: 0.5rem; margin: 0; padding: 0; font-size: 0.95rem; list-style: none }
.card-list > li:has(button) { padding: 0.4rem 0.25rem }

.sign-in { width: 100%; max-width: 24rem; margin-inline: auto }
.signed-out { visibility: hidden }
.sign-in-again { width: 26rem; border: 0; background: none; box-shadow: none }
.sign-in-again[open] { display: grid; gap: 1rem }
.sign-in-again > .row { order: -1 }
.sign-in-again::backdrop { background: var(--background) }
fieldset[name=code] { display: contents }

/* A phone is too narrow for all the tabs of a study's results, and gives no sign of those that scroll. */
[role=tablist] { flex-wrap: wrap; row-gap: 0 }

/* On a phone, where each row is a card, a sort's piles get its whole width. */
td:has(.listed-piles) { flex-basis: 100% }
