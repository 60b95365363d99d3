.knot,
.knot-beads {
  color: var(--alarm);
  fill: none;
  stroke-linecap: round;
  pointer-events: none;
}

.knotted-cell {
  stroke: currentColor;
  stroke-width: 4;
}

.glow {
  stroke: currentColor;
  stroke-width: 13;
}

.rope {
  stroke: white;
  stroke-width: 3.5;
  stroke-dasharray: 2 10;
}

.knotted-bead {
  cursor: pointer;
  pointer-events: all;
}

@media (prefers-reduced-motion: no-preference) {
  .knotted-cell {
    animation: throb 0.9s ease-in-out infinite alternate;
  }
}

@keyframes throb {
  to {
    opacity: 0.45;
  }
}
