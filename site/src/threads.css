.patch {
  fill: currentColor;
  opacity: 0.42;
  animation: appear 0.15s;
}

.thread,
.glimpsed {
  pointer-events: none;
}

.pending.dimmed {
  opacity: 0.6;
}

.pairs {
  animation: appear 0.15s;
}

.thread {
  fill: none;
  stroke-linecap: round;
}

.casing {
  stroke: var(--ink);
  stroke-width: 6.5;
  opacity: 0.75;
}

.cord {
  stroke: currentColor;
  stroke-width: 3.5;
}

.opposite .cord {
  stroke-dasharray: 7 9;
}

.open .casing {
  stroke-width: 4;
  opacity: 0.35;
}

.open .cord {
  stroke-width: 2;
}

.pin {
  fill: currentColor;
  stroke: var(--ink);
  stroke-width: 2;
}

.disc,
.sign {
  scale: var(--trim, 1);
}

.bead {
  cursor: pointer;
}

.reach {
  fill: transparent;
}

.disc {
  fill: var(--panel);
  stroke: currentColor;
  stroke-width: 3;
}

.sign {
  fill: none;
  stroke: currentColor;
  stroke-width: 3;
  stroke-linecap: round;
}

.linked .disc {
  fill: currentColor;
  stroke: var(--ink);
}

.linked .diamond {
  stroke: var(--ivory);
  stroke-linejoin: round;
  filter: drop-shadow(0 0 1.5px var(--ink));
}

.linked .sign {
  stroke: var(--ink);
}

.bead:hover .disc {
  stroke: white;
}

@keyframes appear {
  from {
    opacity: 0;
  }
}
