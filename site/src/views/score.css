.scoreboard { display: flex; align-items: end; justify-content: space-between; gap: 1rem; }
.title { margin: 0; font-size: clamp(1.35rem, 4vw, 1.75rem); line-height: 1.15; }

.eyebrow, dt {
  margin: 0;
  color: var(--muted-foreground);
  font-size: 0.7rem;
  letter-spacing: 0.1em;
  text-transform: uppercase;
}

dl { display: flex; gap: 1.5rem; margin: 0; text-align: end; }
dl div { display: block; }
dd { margin: 0; font: 1.75rem / 1.15 var(--font-heading); font-variant-numeric: lining-nums; }

.stars { display: inline-flex; gap: 0.1em; color: #5b7a90; }
.stars span { display: flex; }
.earned { color: var(--gold); }
.earned :global(svg) { fill: currentColor; }

.victory { display: flex; flex: 1; flex-wrap: wrap; align-items: center; gap: 0.5rem 0.75rem; }
.victory .stars { font-size: 1.4rem; }
.verdict { flex: 1 1 12rem; margin: 0; }

@media (prefers-reduced-motion: no-preference) {
  .victory .earned { animation: pop 0.5s cubic-bezier(0.3, 1.8, 0.5, 1) backwards; }
  .victory .earned:nth-child(2) { animation-delay: 0.15s; }
  .victory .earned:nth-child(3) { animation-delay: 0.3s; }
}

@keyframes pop {
  from { scale: 0; rotate: -70deg; }
}
