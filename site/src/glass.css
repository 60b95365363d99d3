.arrows,
.glass {
  pointer-events: none;
  transition: opacity 0.15s;
}

.arrows path {
  fill: currentColor;
  stroke: var(--ink);
  stroke-width: 3;
  stroke-linejoin: round;
  paint-order: stroke;
  scale: calc(0.95 * var(--trim));
}

.glass {
  fill: none;
  stroke-linecap: round;
}

.frame {
  stroke: var(--ink);
  stroke-width: 11;
}

.pane {
  stroke: currentColor;
  stroke-width: 7;
}

.gleam {
  stroke: white;
  stroke-width: 2;
  stroke-dasharray: 34 9 6 51;
  opacity: 0.8;
}

.glass.spent,
.glass.dimmed {
  opacity: 0.3;
}

.arrows.spent,
.arrows.dimmed {
  opacity: 0.25;
}

.glass.honest {
  filter: drop-shadow(0 0 7px currentColor);
}

.glass.retired,
.arrows.retired,
.name-tag.retired,
.number-badge.retired {
  opacity: 0;
  pointer-events: none;
}

.number-badge {
  cursor: pointer;
  outline: none;

  text {
    fill: var(--ink);
    font-size: calc(29px * var(--trim));
    font-weight: 700;
    text-anchor: middle;
    dominant-baseline: central;
  }
}

.name-tag {
  pointer-events: none;

  > * {
    scale: var(--trim);
    transition: translate 0.15s;
  }

  &.raised > * {
    translate: 0 calc(-12px * var(--trim));
  }

  rect {
    fill: var(--ink);
  }

  text {
    fill: currentColor;
    font-size: 19px;
    font-weight: 600;
    text-anchor: middle;
    dominant-baseline: central;
  }
}

.reach {
  fill: transparent;
}

/* The browser's own focus ring would be a square around the reach, and cut through the name. */
.ring {
  display: none;
  fill: none;
  stroke: var(--brass);
  stroke-width: 3;
  scale: var(--trim);

  :focus > & {
    display: inline;
  }
}

.disc {
  fill: currentColor;
  stroke: var(--ink);
  stroke-width: 3;
  scale: var(--trim);
  transition: scale 0.15s;
}

[aria-pressed="true"] .disc {
  stroke: white;
  scale: calc(1.12 * var(--trim));
}

/* A diamond already reaches as far as a raised name allows. */
[aria-pressed="true"] .diamond {
  scale: var(--trim);
}

.dimmed .disc {
  scale: calc(0.85 * var(--trim));
}

.number-badge:is([data-standing="met"], [data-standing="caught"]) {
  .disc {
    fill: var(--panel);
    stroke: currentColor;
  }

  text {
    fill: currentColor;
  }
}

.number-badge:is([data-standing="too_many"], [data-standing="too_few"]) .disc {
  stroke: var(--alarm);
  stroke-width: 9;
}
