.verdict { gap: 0.25rem; min-height: 6.7rem; align-content: start; }
h3 { display: flex; align-items: center; gap: 0.5rem; font-size: 1.05rem; }
h3::before { content: ""; width: 0.65rem; height: 0.65rem; border-radius: 50%; background: currentColor; box-shadow: 0 0 10px currentColor; }
p { color: var(--faint); }
.is-safe { color: var(--safe); }
.is-breakable, .is-broken { color: var(--broken); }
