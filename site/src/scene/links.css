.links { --width: 3.5; pointer-events: none; }
.edges { stroke: #0b3444; stroke-width: calc(var(--width) * 2.3px); opacity: 0.75; }
[data-link] { stroke: #8fe3dc; stroke-width: calc(var(--width) * 1px); }
.faulty { stroke: var(--broken); stroke-width: 7; }

@media (max-width: 600px) {
  .links { --width: 5; }
}
