header {
  color: var(--on-glass);
  /* The faint lines are a greenhouse's glazing bars. */
  background:
    repeating-linear-gradient(90deg, transparent 0 119px, #ffffff0a 119px 121px),
    radial-gradient(60rem 22rem at 78% 0, #2f6b45, transparent),
    var(--glass);
}

.frame {
  display: grid;
  grid-template: "title picker" auto "box picker" auto / minmax(0, 1fr) 28rem;
  gap: 1.25rem 3rem;
  align-items: end;
  padding-block: 1.75rem;
}

hgroup { grid-area: title; }

.product {
  display: flex;
  align-items: center;
  gap: 0.4rem;
  margin: 0 0 0.35rem;
  color: var(--shoot);
  font-weight: 600;
}

h1 { margin: 0; color: inherit; font-size: clamp(1.75rem, 5vw, 2.75rem); font-weight: 400; }
h1 em { color: var(--shoot); }

.box {
  grid-area: box;
  display: flex;
  align-items: center;
  gap: 0.6rem;
  height: 3.4rem;
  padding-inline: 1rem 0.75rem;
  border-radius: 0.8rem;
  color: var(--muted-foreground);
  background: var(--card);
  box-shadow: 0 6px 20px #0004;
  font-size: 1.15rem;
}

.box:has(input:focus) { outline: 3px solid var(--shoot); }
.box:has(input:focus) .hint { display: none; }

input {
  flex: 1;
  min-width: 0;
  height: 100%;
  padding: 0;
  border: 0;
  border-radius: 0;
  outline: 0;
  box-shadow: none;
  color: var(--foreground);
  background: none;
  font-size: inherit;
}

input::-webkit-search-cancel-button { display: none; }

@media (width < 58rem) {
  .frame {
    grid-template: "title" "picker" "box" / minmax(0, 1fr);
    gap: 0.9rem;
    padding-block: 1.1rem;
  }
}
