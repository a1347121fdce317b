g { pointer-events: none; }
path { fill: none; stroke-linecap: round; stroke-linejoin: round; }

.moves { color: var(--gold); }
.stops { color: #ff6b7d; }

.halo { stroke: #0c1d2b; stroke-width: 6.5; }
.glow { stroke: currentColor; stroke-width: 3.5; }

.sign { stroke: #0c1d2b; stroke-width: 2; }
.disk { fill: currentColor; stroke-width: 1.5; }

.hint { color: #a6ff7a; }
.ring { fill: none; stroke: currentColor; stroke-width: 2.5; }

@media (prefers-reduced-motion: no-preference) {
  .ring { animation: ripple 1.5s ease-out infinite; }
}

@keyframes ripple {
  from { scale: 0.55; }
  to { scale: 1.5; opacity: 0; }
}
