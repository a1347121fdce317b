.board {
  display: block;
  width: 100%;
  max-height: max(20rem, 100dvh - 17.5rem);
  overflow: visible;
  touch-action: manipulation;
  user-select: none;
}

@media (prefers-reduced-motion: no-preference) {
  /* A gleam crosses the finished floor, from the sea's corner to the sky's. */
  .won .tile { animation: gleam 0.7s calc(var(--wave) * 90ms) ease-in-out; }
}

@keyframes gleam {
  50% { filter: brightness(1.3); }
}

.wishes, .pins { pointer-events: none; }

.pinning .tile { cursor: pointer; -webkit-tap-highlight-color: transparent; }

/* It's dark where the tokens are bright, so that the two can be told apart on a phone. */
.pin { color: var(--gold); font-size: 18px; }
.pin > circle { fill: #0c1d2b; stroke: currentColor; stroke-width: 1.6; }
.pin :global(svg) { fill: currentColor; }
