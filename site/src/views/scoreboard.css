.scoreboard { display: flex; align-items: end; justify-content: space-between; gap: 1rem; }
.title { margin: 0; font-size: clamp(1.35rem, 4vw, 1.75rem); line-height: 1.15; }

.eyebrow, dt {
  margin: 0;
  color: var(--muted-foreground);
  font-size: 0.7rem;
  letter-spacing: 0.1em;
  text-transform: uppercase;
}

dl { display: flex; gap: 1.5rem; margin: 0; text-align: end; }
dl div { display: block; }
dd { margin: 0; font: 1.75rem / 1.15 var(--font-heading); font-variant-numeric: lining-nums; }
