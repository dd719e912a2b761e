aside { padding: 1rem 1.15rem; border: 1px dashed var(--input); border-radius: 0.8rem; }

p { margin: 0; color: var(--muted-foreground); font-size: 0.85rem; }
ul { display: grid; gap: 0.75rem; margin: 0; padding: 0; list-style: none; }
li { display: grid; color: var(--primary-text); margin: 0; }
small { color: var(--muted-foreground); }
