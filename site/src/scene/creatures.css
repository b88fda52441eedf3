.skin { fill: var(--octopus); }
.sheen { fill: none; stroke: #ffffff55; stroke-width: 6; stroke-linecap: round; }
.freckles { fill: var(--octopus-dark); opacity: 0.5; }
.eye { fill: #fffaf0; }
.pupil { fill: #241230; transition: transform 0.3s; }
.line { fill: none; stroke: #241230; stroke-width: 3; stroke-linecap: round; }
.legs { fill: none; stroke-width: 4; stroke-linecap: round; stroke-linejoin: round; }
.mood-sad .skin { fill: #a887bd; }

.crab .shell { fill: var(--crab); stroke: #4d1a05; stroke-width: 2; }
.crab .legs { stroke: var(--crab); }
.egg { fill: var(--egg); }
.hatchling .skin { fill: #f2c6f7; }
.hatchling .legs { stroke: #f2c6f7; }

@media (prefers-reduced-motion: no-preference) {
  .hatchling { animation: bob 1.1s ease-in-out infinite alternate; }
}

@keyframes bob {
  from { transform: translateY(3px) rotate(-8deg); }
  to { transform: translateY(-6px) rotate(8deg); }
}
