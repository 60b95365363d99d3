.board {
  display: block;
  width: 100%;
  touch-action: manipulation;
  user-select: none;
  -webkit-tap-highlight-color: transparent;
}

.felt {
  fill: var(--felt);
  stroke: #8a7648;
  stroke-width: 2;
}

.coordinates {
  fill: var(--quiet);
  font-size: 19px;
  text-anchor: middle;

  text {
    dominant-baseline: central;
  }
}
