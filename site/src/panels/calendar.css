.calendar { position: relative; z-index: 1; display: flex; flex-wrap: wrap; gap: 0.3rem clamp(0.3rem, 1.4vw, 1rem); width: min(100%, 50rem); margin-inline: auto; }
.stint { flex-basis: 0; }
.stint > div { display: flex; gap: 2px; justify-content: center; }
small { display: block; margin-bottom: 0.15rem; color: var(--faint); font-size: 0.75rem; text-align: center; white-space: nowrap; }

/* A long season goes on to another row, before its numbers would run together. */
.night { flex: 1; min-width: 1.1rem; border-radius: 5px; background: #1b3c59; font-size: 0.8rem; line-height: 1.6rem; text-align: center; }
.hatch { width: 1.25rem; height: 1.6rem; border-radius: 50% / 60% 60% 40% 40%; background: var(--egg); }
.past { background: #62398a; }
.tonight { background: var(--egg); color: var(--deep); font-weight: 700; }
.lost { background: var(--crab); }

/* The gaps at the rests are narrow here, so a line shows which nights go together. */
@media (max-width: 600px) {
  .stint:has(.night) small { border-bottom: 2px solid var(--octopus-dark); }
}
