article { display: grid; grid-template-columns: minmax(0, 1fr); gap: 0.9rem; font-size: 1.05rem; line-height: 1.65; }

h2 { margin: 0.25rem 0 0; font: 400 2rem/1.2 var(--font-heading); }
p, ul { margin: 0; }
