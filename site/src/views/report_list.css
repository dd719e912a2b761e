#report { display: grid; grid-template-columns: minmax(0, 1fr); gap: 0.75rem; margin-top: 1.5rem; }
p { margin: 0; }
.first-line { display: flex; flex-wrap: wrap; gap: 0.75rem 1rem; align-items: center; min-height: 2.5rem; }
[role="status"] { font: 1.4rem var(--font-heading); }

ul { margin: 0; padding: 0; list-style: none; }
.entry { display: grid; grid-template-columns: minmax(0, 1fr); gap: 0.25rem 1rem; margin: 0; padding: 0.75rem 1.15rem; }
.entry + .entry { border-top: 1px solid var(--border); }
@media (width >= 58rem) { .entry { grid-template-columns: 14.5rem minmax(0, 1fr); } }

.badge { font-size: 0.72rem; }
.remarks { display: grid; gap: 0.2rem; }
.more { color: var(--primary-text); font-size: 0.85rem; }
.more :global(a) { text-decoration: underline; }
