@import "stet/look";

@palette { color: #2c7a4b }

/* What several views share is here. The rest is in a sheet beside each view. */
:root {
  --font-size: 15px;
  --font-heading: "Iowan Old Style", "Palatino Linotype", Palatino, Georgia, "Liberation Serif", serif;
  --font-mono: ui-monospace, Menlo, Consolas, "DejaVu Sans Mono", monospace;
  --glass: #14352a;
  --on-glass: #f4f7ec;
  --shoot: #cbe88b;
  --paper: light-dark(#f7f5ed, #0e120f);
  --seedbed: light-dark(#e7f1d6, #1c2b1e);
  --highlighter: light-dark(#fbe992, #5d5312);
}

html { overflow-y: scroll; }
html, body { background: var(--paper); }

.frame { box-sizing: border-box; max-width: 72rem; margin-inline: auto; padding-inline: clamp(1rem, 3vw, 2rem); }
main.frame { padding-block: 1.75rem 4rem; }

.with-margin { display: grid; grid-template-columns: minmax(0, 1fr); gap: 2rem 2.5rem; align-items: start; }
@media (width >= 58rem) { .with-margin { grid-template-columns: minmax(0, 1fr) 17rem; } }

.panel { border: 1px solid var(--border); border-radius: 0.8rem; background: var(--card); }

.section-link { color: inherit; text-decoration: none; }
.section-link:hover { color: var(--primary-text); text-decoration: underline; }

.eyebrow {
  margin: 0 0 0.5rem;
  color: var(--muted-foreground);
  font: 700 0.76rem var(--font-sans);
  letter-spacing: 0.08em;
  text-transform: uppercase;
}

/* A highlight can cut an identifier into several of these, so they have no box of their own. The
   translator's box is left out, since its text has to line up with the caret. */
.page :not(pre) > code:where(:not(.source *)) {
  padding: 0;
  border: 0;
  color: var(--primary-text);
  background: none;
  font-size: 0.92em;
  overflow-wrap: anywhere;
}

mark { padding: 1px 0; border-radius: 0.15em; color: var(--foreground); background: var(--highlighter); }
