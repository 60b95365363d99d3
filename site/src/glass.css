.arrows,
.glass {
  pointer-events: none;
}

.arrows path {
  fill: currentColor;
  stroke: var(--ink);
  stroke-width: 3;
  stroke-linejoin: round;
  paint-order: stroke;
}

.glass {
  fill: none;
  stroke-linecap: round;
}

.frame {
  stroke: var(--ink);
  stroke-width: 11;
}

.pane {
  stroke: currentColor;
  stroke-width: 7;
}

.gleam {
  stroke: white;
  stroke-width: 2;
  stroke-dasharray: 34 9 6 51;
  opacity: 0.8;
}

.number-badge {
  circle {
    fill: currentColor;
    stroke: var(--ink);
    stroke-width: 3;
  }

  text {
    fill: var(--ink);
    font-size: 29px;
    font-weight: 700;
    text-anchor: middle;
    dominant-baseline: central;
  }
}
