.flesh { fill: var(--octopus-dark); stroke: #2b1140; stroke-width: 1.5; stroke-linejoin: round; }
.suckers { fill: none; stroke: #f6d5fb; stroke-width: 4; stroke-linecap: round; stroke-dasharray: 0.1 13; opacity: 0.55; }
.resting .flesh { fill: #6d6694; }
.resting .suckers { opacity: 0.2; }

@media (prefers-reduced-motion: no-preference) {
  .arm:not(.pulled) path { transition: d 0.5s ease-in-out, fill 0.3s; }
}
