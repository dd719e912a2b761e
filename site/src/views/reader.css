.reader { box-sizing: border-box; width: min(42rem, 100vw); max-width: none; padding: 1.25rem clamp(1rem, 4vw, 2.25rem) 3rem; }

.top { display: flex; align-items: center; justify-content: space-between; }
.top .eyebrow { margin: 0; }
.alert { margin: 0 0 1rem; }
