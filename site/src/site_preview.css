.website { overflow: hidden; border: 1px solid var(--border); border-radius: 12px; background: var(--card) }

.masthead {
  display: flex;
  align-items: center;
  gap: 0.75rem;
  max-width: none;
  margin: 0;
  padding: 1.75rem 2rem;
  background: var(--primary);
  color: var(--primary-foreground);
  font: 700 1.6rem var(--font-heading);
}

.site-menu { display: grid; grid-template-columns: repeat(auto-fill, minmax(14rem, 1fr)); gap: 2rem; padding: 2rem; overflow-wrap: anywhere }
h2 { margin: 0; padding-bottom: 0.5rem; border-bottom: 3px solid var(--primary) }
ul { display: grid; gap: 0.5rem; margin: 0.75rem 0 0; padding: 0; color: var(--primary-text); list-style: none }
li { margin: 0 }
