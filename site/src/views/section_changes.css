#section-changes { margin-top: 2rem; }
