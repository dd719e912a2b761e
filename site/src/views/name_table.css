button { color: var(--muted-foreground); font: 0.78rem var(--font-mono); white-space: nowrap; }
button:hover { text-decoration: underline; }
.fresh { color: var(--primary-text); font-weight: 700; }

.names { margin-inline: 0; background: var(--background); padding: 0.5rem 1.15rem; }
.names :global(.chosen-release) { background: var(--seedbed); }
