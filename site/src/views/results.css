#results { display: grid; grid-template-columns: minmax(0, 1fr); gap: 1.25rem; }

[role="status"] { margin: 0; color: var(--muted-foreground); }
.nothing[role="status"] { color: var(--foreground); font: 1.5rem var(--font-heading); }

.summary { display: flex; flex-wrap: wrap; gap: 0.5rem 1rem; align-items: center; justify-content: space-between; }
label { color: var(--muted-foreground); font-size: 0.85rem; }

/* A suggestion is as long as what was typed, and may have no spaces. It leaves room for the "?". */
.advice button { max-width: calc(100% - 1em); height: auto; white-space: normal; overflow-wrap: anywhere; text-align: start; }
