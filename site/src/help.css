p {
  margin: 0 0 0.8rem;
  color: #d5daea;
}

h3 {
  margin: 0 0 0.1rem;
  color: var(--brass);
  font-family: var(--font-heading);
  font-size: 1.15rem;
}

.lead {
  font-size: 1.1rem;
}

.figures,
.topics {
  display: grid;
  gap: 0.5rem 2rem;
}

.figures {
  grid-template-columns: repeat(3, 1fr);
  margin-bottom: 1.25rem;
}

.topics {
  grid-template-columns: 3fr 2fr;
}

figure {
  display: grid;
  align-content: start;
  justify-items: center;
  gap: 0.25rem;
  margin: 0;
}

figcaption {
  color: #d5daea;
  font-size: 0.9rem;
}

svg {
  --trim: 1.1;
  width: 9.5rem;
}

.felt {
  fill: var(--felt);
}

.black {
  fill: var(--ink);
}

.white {
  fill: var(--ivory);
}

.pane,
.cord {
  fill: none;
  stroke: currentColor;
  stroke-width: 6;
  stroke-linecap: round;
}

.pane {
  stroke-width: 11;
}

text {
  fill: var(--ink);
  font-size: 36px;
  font-weight: 700;
  text-anchor: middle;
  dominant-baseline: central;
}

@media (width < 40rem) {
  .figures,
  .topics {
    grid-template-columns: 1fr;
  }

  figure {
    grid-template-columns: 7.5rem 1fr;
    align-items: center;
    gap: 0.75rem;
  }

  svg {
    width: 100%;
  }
}
