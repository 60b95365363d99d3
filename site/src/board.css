/* A small grid is drawn larger, so its numbers and beads are trimmed to stay about the same size. */
.board {
  --trim: 1;
  display: block;
  width: 100%;
  touch-action: manipulation;
  user-select: none;
  -webkit-tap-highlight-color: transparent;

  &[data-side="4"] {
    --trim: 0.76;
  }

  &[data-side="5"] {
    --trim: 0.86;
  }
}

.felt {
  fill: var(--felt);
  stroke: #8a7648;
  stroke-width: 2;
}

.coordinates {
  fill: var(--quiet);
  font-size: calc(20px * var(--trim));
  text-anchor: middle;

  text {
    dominant-baseline: central;
  }
}
