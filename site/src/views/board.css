.board {
  display: block;
  width: 100%;
  max-height: max(20rem, 100dvh - 17.5rem);
  overflow: visible;
  touch-action: manipulation;
  user-select: none;
}
