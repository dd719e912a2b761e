.note {
  --edge: var(--primary-text);
  padding: 1rem 1.15rem;
  border-radius: 0.8rem;
  background: var(--seedbed);
}

.absent { --edge: var(--warning); background: light-dark(#f9ebcd, #302615); }

p { margin: 0; }
.topic { margin-bottom: 0.2rem; }
.headline { font: 1.4rem/1.3 var(--font-heading); }
.note .headline code { font-size: 0.82em; font-weight: 700; }
.detail { margin-top: 0.25rem; }
.absent.note code { color: inherit; }

.lineage { display: flex; flex-wrap: wrap; gap: 0.5rem 1.3rem; margin: 0.85rem 0 0; padding: 0; list-style: none; }

li {
  position: relative;
  display: grid;
  margin: 0;
  padding: 0.3rem 0.55rem;
  border-radius: 0.5rem;
  background: color-mix(in srgb, var(--card) 55%, transparent);
  font-size: 0.85rem;
}

li[aria-current] { background: var(--card); box-shadow: 0 0 0 2px var(--edge); }

li:not(:last-child)::after {
  content: "→" / "";
  position: absolute;
  inset-inline-start: 100%;
  top: 50%;
  width: 1.3rem;
  translate: 0 -50%;
  color: var(--muted-foreground);
  text-align: center;
}

small { color: var(--muted-foreground); font-size: 0.75rem; }
.reason { margin-top: 0.2rem; font-size: 0.85rem; }
.lineage + .reason { margin-top: 0.75rem; }
