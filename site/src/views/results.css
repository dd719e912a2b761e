#results { display: grid; grid-template-columns: minmax(0, 1fr); gap: 1.25rem; }

[role="status"] { margin: 0; color: var(--muted-foreground); }
.nothing[role="status"] { color: var(--foreground); font: 1.5rem var(--font-heading); }

.hit { position: relative; padding: 0.85rem 1.15rem; }
.hit + .hit { border-top: 1px solid var(--border); }

h3 { margin: 0; font: 600 1.25rem/1.3 var(--font-heading); }

.excerpt { margin: 0.3rem 0 0; line-height: 1.6; }
.example { font-family: var(--font-mono); font-size: 0.9em; white-space: pre-wrap; }
.cut-before::before { content: "… "; color: var(--muted-foreground); }
.cut-after::after { content: "\a0…"; color: var(--muted-foreground); }
