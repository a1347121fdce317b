.token { color: #0c1d2b; font-size: 18px; }
circle { stroke: currentColor; stroke-width: 1.6; }
.swatch { width: 1.6rem; height: 1.6rem; }
