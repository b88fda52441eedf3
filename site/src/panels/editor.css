.editor { width: 100vw; max-width: none; height: 100dvh; max-height: none; margin: 0; padding: 0.75rem clamp(0.6rem, 2.5vw, 2rem); overflow-x: hidden; border: none; border-radius: 0; background: radial-gradient(ellipse at 38% 0%, #0d2c44, var(--deep) 65%); }
.row, .bench { max-width: 92rem; margin-inline: auto; }
.bench { display: grid; grid-template-columns: minmax(0, 1fr) 24rem; gap: 0.5rem 2rem; align-items: start; margin-top: 0.5rem; }
h2 { outline: none; }

/* The instruction keeps its height, so that the board doesn't move between two taps. */
.toolbar { position: relative; z-index: 1; display: grid; grid-template-columns: 20rem 1fr; align-items: center; gap: 0.4rem 1rem; }
.toolbar p { display: flex; align-items: center; height: 3em; line-height: 1.3; }
.pair { display: grid; grid-template-columns: 1fr 1fr; gap: 0.5rem; }

#season { display: flex; align-items: center; min-height: 3.6rem; color: var(--faint); }
#season p { flex: 1; }
#season strong { display: block; color: var(--egg); font-family: var(--font-heading); font-size: 1.5rem; }
.outlook { gap: 0.25rem; }
.fault { color: var(--broken); }
input { background: var(--deep); }

@media (max-width: 1100px) {
  .toolbar { grid-template-columns: minmax(0, 1fr); }
}

@media (max-width: 860px) {
  .bench { grid-template-columns: minmax(0, 1fr); }
}
