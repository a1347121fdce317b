.mosaic { display: block; width: 100%; height: var(--mosaic-height, 10rem); }

.tick { stroke: #0c1d2b; stroke-width: 1.2; stroke-linecap: round; stroke-linejoin: round; }
.tick circle { fill: #8fe3a1; }
.tick path { fill: none; }
