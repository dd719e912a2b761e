#contents { display: grid; grid-template-columns: repeat(auto-fill, minmax(min(19rem, 100%), 1fr)); gap: 1rem; }

section { padding: 1rem 1.15rem 0.75rem; }
h2 { margin: 0 0 0.5rem; color: var(--primary-text); font: 600 1.3rem var(--font-heading); }

ul { margin: 0; padding: 0; list-style: none; }
li { display: flex; gap: 0.5rem; align-items: baseline; justify-content: space-between; margin: 0; padding-block: 0.25rem; }
.badge { flex: none; font-size: 0.72rem; }

details { margin: 0; padding: 0; border: 0; }
summary { padding-block: 0.3rem; color: var(--muted-foreground); font-size: 0.85rem; font-weight: 400; }
