/* The board is as wide as the window's height lets it be. */
.board { position: relative; width: min(100%, max(30rem, (100dvh - 9.5rem) * 960 / 760)); margin-inline: auto; }
.pieces { position: relative; display: block; width: 100%; height: auto; overflow: visible; user-select: none; }
.draggable { touch-action: pinch-zoom; }

.flesh { fill: var(--octopus-dark); stroke: #2b1140; stroke-width: 1.5; stroke-linejoin: round; }
.suckers { fill: none; stroke: #f6d5fb; stroke-width: 4; stroke-linecap: round; stroke-dasharray: 0.1 13; opacity: 0.55; }
.resting .flesh { fill: #6d6694; }
.resting .suckers { opacity: 0.2; }

.arrow { fill: none; stroke: #fff; stroke-width: 6; stroke-linecap: round; stroke-linejoin: round; }
.raider { pointer-events: none; }

@media (prefers-reduced-motion: no-preference) {
  .arm:not(.pulled) path { transition: d 0.5s ease-in-out, fill 0.3s; }
  .raider { transition: transform 0.5s ease-in-out; }
}
