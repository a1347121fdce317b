g { pointer-events: none; }
path { fill: none; stroke-linecap: round; stroke-linejoin: round; }

.moves { color: var(--gold); }
.stops { color: #ff6b7d; }

.halo { stroke: #0c1d2b; stroke-width: 6.5; }
.glow { stroke: currentColor; stroke-width: 3.5; }

.sign { stroke: #0c1d2b; stroke-width: 2; }
.sign circle { fill: currentColor; stroke-width: 1.5; }
