.rules { display: grid; grid-template-columns: 4rem 1fr; align-items: center; gap: 0.9rem 1rem; }
strong { color: var(--egg); }
ul { margin: 0; padding-inline-start: 1.25rem; }
