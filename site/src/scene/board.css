/* The board is as wide as the window's height lets it be. */
.board { position: relative; width: min(100%, max(30rem, (100dvh - 9.5rem) * 960 / 760)); margin-inline: auto; }
.pieces { position: relative; display: block; width: 100%; height: auto; overflow: visible; user-select: none; }
.draggable { touch-action: pinch-zoom; }

.arrow { fill: none; stroke: #fff; stroke-width: 6; stroke-linecap: round; stroke-linejoin: round; }
.raider { pointer-events: none; }

@media (prefers-reduced-motion: no-preference) {
  .raider { transition: transform 0.5s ease-in-out; }
}
