.sketch { display: block; width: 100%; height: auto; }
path { stroke: #25788f; stroke-width: 22; }
circle { fill: var(--egg); }
.held { fill: var(--octopus); }
