.stars { display: inline-flex; gap: 0.1em; color: #5b7a90; }
.stars span { display: flex; }
.earned { color: var(--gold); }
.earned :global(svg) { fill: currentColor; }
