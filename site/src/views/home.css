.examples { display: grid; grid-template-columns: repeat(4, minmax(0, 1fr)); gap: 0.75rem; margin-bottom: 1.75rem; }

.examples button {
  display: grid;
  place-content: start;
  gap: 0.15rem;
  padding: 0.8rem 1rem;
  border-radius: 0.8rem;
  background: var(--seedbed);
  text-align: start;
  white-space: normal;
}

.examples button:hover { box-shadow: 0 0 0 2px var(--primary-text); }
.examples button code { font-size: 1rem; font-weight: 700; }
.tabs { flex-wrap: wrap; row-gap: 0; }
.listing { margin-top: 1rem; }
small { color: var(--muted-foreground); font-size: 0.82rem; }

@media (width < 58rem) {
  .examples { grid-template-columns: repeat(2, minmax(0, 1fr)); gap: 0.5rem; }
  .examples button { padding: 0.65rem 0.75rem; }
  .examples button code { font-size: 0.85rem; }
}
