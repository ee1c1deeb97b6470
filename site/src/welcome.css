.welcome {
  display: grid;
  grid-template-columns: repeat(auto-fit, minmax(min(22rem, 100%), 1fr));
  align-items: center;
  gap: 2rem 4rem;
  max-width: 66rem;
  min-height: 100dvh;
  margin-inline: auto;
  padding: 1.5rem;
}

.pitch { display: grid; gap: 1.25rem; font-size: 1.1rem }
.pitch > * { margin: 0 }
.name { display: flex; align-items: center; gap: 0.5rem; color: var(--primary-text); font-weight: 600 }
h1 { font-size: clamp(2rem, 5vw, 3.25rem); line-height: 1.1 }

.fan { display: grid; grid-template-columns: repeat(3, 1fr); padding: 1rem 0.5rem; font-size: 0.9rem }
.fan span {
  min-height: 6rem;
  padding: 0.75rem;
  border: 1px solid var(--border);
  border-top: 4px solid var(--card-edge);
  border-radius: 6px;
  background: var(--paper);
  box-shadow: 0 4px 12px #0002;
}
.fan span:first-child { rotate: -5deg; translate: 0 0.4rem }
.fan span:last-child { rotate: 5deg; translate: 0 0.4rem }

@media (width < 48rem) { .fan { display: none } }
