.ledge { cursor: pointer; outline: none; -webkit-tap-highlight-color: transparent; }
text { font-size: 25px; font-weight: 700; text-anchor: middle; fill: #4a3a1c; }
.alone { fill: var(--egg); }
.disc { fill: #0a2636; stroke-width: 4; transition: fill 0.3s; }
.star { fill: #ffe066; stroke: var(--deep); stroke-width: 2; }
.halo { fill: transparent; stroke-width: 3; }

.raided .disc { fill: #a3471a; stroke: var(--crab); }
.raided:not(.cover-held) .halo { fill: #ff8a4733; }
.cover-exposed .disc { fill: #93202f; stroke: var(--broken); }
.invited .halo { stroke: #ffffff88; stroke-dasharray: 7 9; }
.invited:hover .halo { fill: #ffffff18; stroke: #fff; }
.ledge[aria-pressed="true"] .halo { fill: #ffffff22; stroke: #fff; stroke-width: 5; }
.ledge:focus-visible .halo { stroke: #ffe066; stroke-width: 5; }

@media (max-width: 600px) {
  text { font-size: 32px; transform: translateY(3px); }
}
