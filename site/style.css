@import "stet/look";

@palette { color: #b56ad9; gray: cool }

:root {
  --deep: #06121d;
  --panel: #0d2131;
  --edge: #21405a;
  --faint: #9db5c6;
  --octopus: #cf86e8;
  --octopus-dark: #9d55c2;
  --crab: #ff8a47;
  --egg: #fbeec6;
  --safe: #6fe6b8;
  --broken: #ff7d85;
  --font-size: 15px;
  --radius: 10px;
  --font-heading: "Iowan Old Style", "Palatino Linotype", Palatino, Georgia, serif;
}

.app {
  min-height: 100dvh;
  padding: 1rem clamp(0.6rem, 2.5vw, 2rem);
  overflow: clip;
  background: radial-gradient(ellipse at 38% 0%, #0d2c44, var(--deep) 65%);
}

.app > header, .app > main { max-width: 92rem; margin-inline: auto; }
.app > header { display: flex; flex-wrap: wrap; align-items: center; gap: 0.5rem; margin-bottom: 0.9rem; }
.app > main { display: grid; grid-template-columns: minmax(0, 1fr) 24rem; gap: 0.5rem 2rem; align-items: start; }

.stage, .controls, .panel { display: grid; grid-template-columns: minmax(0, 1fr); gap: 0.75rem; }
.controls { position: relative; }
.panel { padding: 1rem; border: 1px solid var(--edge); border-radius: 14px; background: var(--panel); }

/* Stet's notices are drawn outside .app, and keep their own look. */
:where(.app) {
  hgroup { display: flex; flex-flow: row wrap; align-items: baseline; gap: 0 1rem; margin-inline-end: auto; }
  hgroup p { color: var(--faint); }
  h1, h2, h3, p { margin: 0; }
  h1 { color: var(--egg); font-size: clamp(1.3rem, 3vw, 2rem); }
  h2 { color: var(--egg); font-family: var(--font-heading); font-size: 1.5rem; }
  dialog { border: 1px solid var(--edge); background: var(--panel); }

  button:where(:not(.primary, .plain, .ghost, .danger, [role="tab"])) {
    background: #17344b;

    &:enabled:hover { background: #214763; }
  }
}

.choices { display: flex; gap: 2px; padding: 3px; border: 1px solid var(--edge); border-radius: 13px; background: var(--panel); }
.choices button { flex: auto; padding-inline: 0.5rem; background: none; color: var(--faint); }
.choices button[aria-pressed="true"]:enabled { background: var(--egg); color: var(--deep); font-weight: 600; }

/* A name is shown just as it was typed, and may be one long word. */
.cave-name { white-space: pre-wrap; overflow-wrap: anywhere; }
#choose-cave { max-width: 100%; height: auto; }

.safe { color: var(--safe); }
.breakable { color: var(--broken); }

@media (max-width: 860px) {
  .app > main { grid-template-columns: minmax(0, 1fr); }
}
