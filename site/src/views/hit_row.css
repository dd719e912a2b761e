.hit { position: relative; padding: 0.85rem 1.15rem; }
.hit + .hit { border-top: 1px solid var(--border); }

h3 { margin: 0; color: var(--primary-text); font: 600 1.25rem/1.3 var(--font-heading); }

.excerpt { margin: 0.3rem 0 0; line-height: 1.6; }
.example { font-family: var(--font-mono); font-size: 0.9em; white-space: pre-wrap; }
.cut-before::before { content: "… "; color: var(--muted-foreground); }
.cut-after::after { content: "\a0…"; color: var(--muted-foreground); }

.top { display: flex; gap: 0.75rem; align-items: baseline; justify-content: space-between; }
.tag { flex: none; color: var(--muted-foreground); font-size: 0.75rem; font-weight: 400; }
button.tag { margin-block: -0.3rem; margin-inline-end: -0.6rem; }

.collapsed { padding-block: 0.55rem; }
.collapsed h3 { font-size: 1.1rem; font-weight: 400; }
