.caves { display: grid; grid-template-columns: repeat(auto-fill, minmax(min(13rem, 40%), 1fr)); gap: 0.75rem; outline: none; }
.cave { display: grid; grid-template-columns: minmax(0, 1fr); align-content: start; gap: 0.15rem; padding: 0.8rem; border: 1px solid var(--edge); border-radius: 12px; background: var(--deep); }
.cave:hover, .cave[aria-pressed="true"] { border-color: var(--egg); }
strong { margin-top: 0.4rem; color: var(--egg); }
small, .pearls { color: var(--faint); font-size: 0.8rem; }

.pearls { display: flex; flex-wrap: wrap; gap: 0 0.7rem; }
.pearl { display: flex; align-items: center; gap: 0.3rem; }
.pearl::before { content: ""; width: 0.8rem; height: 0.8rem; border: 1px solid var(--faint); border-radius: 50%; }
.won { color: #fff; }
.won::before { border: none; background: radial-gradient(circle at 35% 30%, #fff, #cdb4e6); box-shadow: 0 0 8px #fff8; }

.saved { display: grid; grid-template-columns: minmax(0, 1fr); grid-template-rows: 1fr auto; }
.saved .cave { scroll-margin-bottom: 4rem; }
.actions { display: flex; gap: 0.25rem; margin-top: 0.3rem; }
.actions button { flex: auto; min-width: 0; min-height: 2.25rem; padding-inline: 0.2rem; }
