fieldset {
  grid-area: picker;
  position: relative;
  display: grid;
  grid-template-columns: repeat(6, minmax(0, 1fr));
  gap: 0.2rem;
  min-width: 0;
  margin: 0;
  padding: 0;
  border: 0;
}

legend { margin-bottom: 0.4rem; padding: 0; color: inherit; font-size: 0.9rem; font-weight: 400; }

label {
  position: relative;
  display: flex;
  flex-direction: column;
  align-items: center;
  gap: 0;
  width: auto;
  margin: 0;
  padding: 0.3rem 0 0.5rem;
  border-radius: 0.8rem;
  color: #b4d0bc;
  cursor: pointer;
  transition: background-color 0.2s, color 0.2s;
}

label:hover { background: #ffffff14; }
label:has(:checked) { color: var(--glass); background: var(--shoot); }
label:has(:focus-visible) { outline: 2px solid var(--on-glass); outline-offset: 2px; }

strong { font-size: 1.1rem; }
.caption { font-size: 0.78rem; font-weight: 400; white-space: nowrap; }

svg { width: auto; height: 4.6rem; overflow: visible; fill: currentColor; }
label:not(:has(:checked)) svg { color: #6fab80; }
.bare svg { opacity: 0.3; }
line { stroke: currentColor; stroke-width: 2; stroke-linecap: round; }
circle { fill: #e58a6b; }

@media (prefers-reduced-motion: no-preference) {
  label:has(:checked) .growth { animation: grow 0.5s cubic-bezier(0.3, 1.5, 0.6, 1); }
}

@keyframes grow { from { transform: scale(0.55) rotate(-10deg); } }

@media (width < 58rem) {
  svg { height: 2.75rem; }
  .caption { font-size: 0.7rem; }
}
