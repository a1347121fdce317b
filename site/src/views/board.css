.board {
  display: block;
  width: 100%;
  max-height: max(20rem, 100dvh - 17.5rem);
  overflow: visible;
  touch-action: manipulation;
  user-select: none;
}

@media (prefers-reduced-motion: no-preference) {
  /* A gleam crosses the finished floor, from the sea's corner to the sky's. */
  .won .tile { animation: gleam 0.7s calc(var(--wave) * 90ms) ease-in-out; }
}

@keyframes gleam {
  50% { filter: brightness(1.3); }
}

.wishes { pointer-events: none; }
