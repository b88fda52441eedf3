.summary { gap: 0.4rem; }
h2 { outline: none; }
.line { margin: 0; padding: 0; }

.timeline { display: flex; gap: 1px; height: 2.75rem; }
.bar { display: flex; flex: 1; align-items: end; min-width: 0; min-height: 0; padding: 1px; border-radius: 4px; }
.bar::before { content: ""; flex: 1; height: 100%; border-radius: 3px; background: currentColor; opacity: 0.45; }
.bar.breakable::before { height: 45%; }
.bar:hover::before, .bar[aria-pressed="true"]::before { opacity: 1; }
.bar[aria-pressed="true"] { box-shadow: 0 0 0 2px #fff; }

.stepper { display: flex; align-items: center; gap: 0.5rem; min-height: 3rem; margin-top: 0.6rem; }
.stepper p { flex: 1; text-align: center; }
