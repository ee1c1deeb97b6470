@import "stet/look";

@palette { color: #24508f; gray: warm }

:root {
  --font-size: 16px;
  --font-heading: Charter, "Bitstream Charter", Georgia, serif;
  --radius: 8px;

  /* Cards look like index cards, and lie on a desk. */
  --paper: light-dark(#fffefa, #2d2b28);
  --desk: light-dark(#f3f0e9, #1e1d1b);
  --card-edge: light-dark(#c9694f, #b8725d);
}

.hint { display: flex; align-items: baseline; gap: 0.5rem; color: var(--muted-foreground); font-size: 0.9rem }
.hint svg { flex: none; translate: 0 0.15em }

.tiles {
  display: grid;
  grid-template-columns: repeat(auto-fill, minmax(min(19rem, 100%), 1fr));
  gap: 1rem;
  padding: 0;
  list-style: none;
}
.tile { position: relative; display: flex; flex-direction: column; align-items: start; gap: 0.6rem; overflow-wrap: anywhere }
.tile h2 { font-size: 1.35rem }
.tile h2 a { color: inherit; text-decoration: none }
.tile h2 a::after { content: ""; position: absolute; inset: 0 }
.tile:has(h2 a):hover { border-color: var(--ring) }
.tile > :last-child { margin-top: auto }

.index-card {
  padding: 0.6rem 0.75rem;
  border: 1px solid var(--border);
  border-top: 3px solid var(--card-edge);
  border-radius: 6px;
  background: var(--paper);
  box-shadow: 0 1px 2px #0001;
}

.sign-in { width: 100%; max-width: 24rem; margin-inline: auto }
.signed-out { visibility: hidden }
.sign-in-again { width: 26rem; border: 0; background: none; box-shadow: none }
.sign-in-again[open] { display: grid; gap: 1rem }
.sign-in-again > .row { order: -1 }
.sign-in-again::backdrop { background: var(--background) }
fieldset[name=code] { display: contents }
