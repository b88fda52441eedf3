.nights { display: grid; grid-template-columns: repeat(auto-fit, minmax(1.9rem, 1fr)); }
.nights button { min-width: 0; padding-inline: 0; }
.stats { display: grid; grid-template-columns: repeat(3, 1fr); align-items: end; gap: 0.75rem; }
.gallery { display: grid; grid-template-columns: repeat(auto-fill, minmax(8rem, 1fr)); align-content: start; gap: 0.5rem; height: min(25rem, 48dvh); overflow-y: auto; }
.gallery > :not(figure) { grid-column: 1 / -1; }
figure { margin: 0; padding: 0.5rem; border-radius: 10px; background: var(--deep); }
figcaption { color: var(--faint); font-size: 0.75rem; text-align: center; }
