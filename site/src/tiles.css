.tile {
  cursor: pointer;
  outline: none;
}

.tile.given,
.tile.locked {
  cursor: default;
}

.face {
  fill: var(--socket);
  stroke: transparent;
  stroke-width: 5;
  transition:
    fill 0.16s,
    scale 0.5s,
    rx 0.5s;
}

.black .face {
  fill: var(--ink);
}

.white .face {
  fill: var(--ivory);
}

@media (hover: hover) {
  .tile:not(.given, .locked):hover .face {
    stroke: #aab6dc;
  }
}

.tile:focus-visible .face {
  stroke: #7fd8ff;
  stroke-width: 10;
}

.gilt {
  fill: none;
  stroke: #a8946a;
  stroke-width: 2;
}

/* A trial shade is only outlined with a diamond, so that black still looks black. */
.diamond {
  fill: none;
  stroke: var(--ivory);
  stroke-width: 4;
  stroke-linejoin: round;
}

.white .diamond {
  stroke: var(--ink);
}

.finished {
  .tile {
    cursor: default;
  }

  .face {
    scale: 1.145;
    rx: 0;
    stroke-width: 0;
  }

  .gilt {
    display: none;
  }
}
