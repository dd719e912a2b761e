#translator { --code-min-height: 12rem; --code-max-height: 26rem; }

.sides { display: grid; grid-template-columns: minmax(0, 1fr); gap: 1.25rem; }
@media (width >= 58rem) { .sides { grid-template-columns: repeat(2, minmax(0, 1fr)); } }

.bar { display: flex; gap: 1rem; align-items: center; justify-content: space-between; min-height: 2.5rem; margin-bottom: 0.5rem; }
h2 { margin: 0; color: var(--primary-text); font: 600 1.3rem var(--font-heading); }
label { display: flex; gap: 0.5rem; align-items: center; width: auto; margin: 0; white-space: nowrap; }
select { width: auto; }
.notice { flex-basis: 100%; margin: 0; }
.source + .notice { margin-top: 0.75rem; }

pre {
  box-sizing: border-box;
  min-height: var(--code-min-height);
  max-height: var(--code-max-height);
  margin: 0;
  padding: 0.5rem 0;
  overflow: auto;
  font: 13px/20px var(--font-mono);
  white-space: pre-wrap;
  overflow-wrap: anywhere;
}

/* Blocks would lose their blank lines from a selection. */
.line { position: relative; display: inline-block; box-sizing: border-box; width: 100%; vertical-align: top; min-height: 20px; padding-inline: 4.25rem 0.75rem; }
.line::before { content: attr(data-number); position: absolute; inset-inline-start: 0; width: 3.25rem; color: var(--muted-foreground); text-align: end; }
.held { background: color-mix(in srgb, var(--destructive) 10%, transparent); }
.flagged { background: color-mix(in srgb, var(--warning) 12%, transparent); }
