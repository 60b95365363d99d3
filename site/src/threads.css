.patch {
  fill: currentColor;
  animation: appear 0.15s;
}

.pending,
.thread,
.glimpsed {
  pointer-events: none;
}

.pending.dimmed {
  opacity: 0.45;
}

.pairs {
  animation: appear 0.15s;
}

.thread {
  fill: none;
  stroke-linecap: round;
}

.casing {
  stroke: var(--ink);
  stroke-width: 8;
  opacity: 0.75;
}

.cord {
  stroke: currentColor;
  stroke-width: 4.5;
}

.opposite .cord {
  stroke-dasharray: 7 9;
}

.open .casing {
  stroke-width: 4;
  opacity: 0.35;
}

.open .cord {
  stroke-width: 2;
}

.bead {
  cursor: pointer;
}

.reach {
  fill: transparent;
}

.disc {
  fill: var(--panel);
  stroke: currentColor;
  stroke-width: 3;
}

.sign {
  fill: none;
  stroke: currentColor;
  stroke-width: 3;
  stroke-linecap: round;
}

.linked .disc {
  fill: currentColor;
  stroke: var(--ink);
}

.linked .sign {
  stroke: var(--ink);
}

.bead:hover .disc {
  stroke: white;
}

@keyframes appear {
  from {
    opacity: 0;
  }
}
