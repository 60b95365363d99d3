/* A small grid is drawn larger, so its numbers and beads are trimmed to stay about the same size. */
.board {
  --trim: 1;
  display: block;
  width: 100%;
  overflow: visible; /* A raised name on the top edge reaches just past the margin. */
  touch-action: manipulation;
  user-select: none;
  -webkit-tap-highlight-color: transparent;

  &[data-side="4"] {
    --trim: 0.76;
  }

  &[data-side="5"] {
    --trim: 0.86;
  }
}

.felt {
  fill: var(--felt);
  stroke: #8a7648;
  stroke-width: 2;
  transform-box: fill-box;
  transform-origin: center;
  transition:
    fill 0.5s,
    scale 0.5s;
}

.coordinates {
  fill: var(--quiet);
  font-size: calc(20px * var(--trim));
  text-anchor: middle;

  text {
    dominant-baseline: central;
  }

  .row-number {
    text-anchor: end;
  }
}

/* A finished picture is mounted on white card, in a gilt frame. */
.finished {
  .felt {
    fill: var(--ivory);
    stroke: var(--brass);
    stroke-width: 8;
    scale: 1.075;
  }

  .coordinates {
    display: none;
  }
}

.pointed {
  fill: none;
  stroke: white;
  stroke-width: 3.5;
  stroke-dasharray: 9 7.65;
  pointer-events: none;
  filter: drop-shadow(0 0 1.5px black);
}

/* On a phone, the drawing's own margin does for the page's. */
@media (width < 56rem) {
  .board {
    width: calc(100% + 1.5rem);
    max-width: none;
    margin: 0 -0.75rem -0.6rem;

    /* The frame fills that margin. */
    &.finished {
      margin-bottom: 0;
    }
  }
}
