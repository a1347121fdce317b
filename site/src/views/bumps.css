/* The stroke widens each bump enough for a finger. */
.bump {
  fill: transparent;
  stroke: transparent;
  stroke-width: 22;
  stroke-linejoin: round;
  outline: none;
  cursor: pointer;
  -webkit-tap-highlight-color: transparent;
}

/* What's drawn there isn't yet the bump that a click would press. */
.moving { pointer-events: none; }

/* A dent in the rim has nothing to pin, and mustn't cover the creature beside it. */
.idle { pointer-events: none; }

.bump[aria-disabled="true"] { cursor: default; }
.bump:focus-visible { stroke: rgb(255 255 255 / 0.4); }

/* While Pin is on there's no forecast to show the focus, and white would be lost on a bird. */
.bump[aria-pressed]:focus-visible { stroke: rgb(120 40 200 / 0.6); }
