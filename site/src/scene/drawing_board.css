.easel { position: relative; width: min(100%, max(30rem, (100dvh - 11rem) * 960 / 760)); margin-inline: auto; }
.canvas { position: relative; display: block; width: 100%; height: auto; overflow: visible; user-select: none; touch-action: pinch-zoom; }
.floor { fill: transparent; }
.tool-ledges .floor { cursor: crosshair; }
.scenery, .warning-ring { pointer-events: none; }

.bounds { fill: none; stroke: var(--edge); stroke-width: 2; stroke-dasharray: 8 10; }
.loose { stroke: #fff; stroke-width: 4; stroke-linecap: round; stroke-dasharray: 10 12; }
.warning-ring { fill: none; }
.at-fault .warning-ring { fill: #ff7d8522; stroke: var(--broken); stroke-width: 4; }
