.rock { position: absolute; inset: 0; width: 100%; height: 100%; overflow: visible; will-change: transform; }
circle { fill: currentColor; }
.far { color: #0a1c2b; }
.wall { color: #0e2c3f; }
.water { color: #17566a; }
.water .den { color: #081724; }
.speck { color: #7fe3e0; opacity: 0.18; }
