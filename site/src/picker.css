h3 {
  margin: 0;
  color: var(--brass);
  font-family: var(--font-heading);
  font-size: 1.2rem;
}

p {
  margin: 0.1rem 0 0.75rem;
}

ul {
  margin: 0;
  padding: 0;
  list-style: none;
}

li {
  margin: 0;
}

.exhibits {
  display: grid;
  grid-template-columns: repeat(6, minmax(0, 1fr));
  gap: 0.25rem;
  margin-bottom: 1rem;

  @media (width < 36rem) {
    grid-template-columns: repeat(3, minmax(0, 1fr));
  }

  a {
    display: grid;
    justify-items: center;
    gap: 0.3rem;
    padding: 0.6rem 0 0.35rem;
    border-radius: var(--radius);
    color: var(--foreground);
    font-size: 0.85rem;
    text-decoration: none;

    &:hover,
    &[aria-current] {
      background: var(--line);
    }
  }

  svg {
    width: 4.6rem;
    padding: 3px;
    border-radius: 5px;
    background: var(--felt);
    fill: var(--socket);
    stroke: var(--felt);
    stroke-width: 0.1;
  }

  .solved {
    padding: 6px;
    background: var(--ivory);
    box-shadow: inset 0 0 0 2px var(--brass);
    stroke: none;
    shape-rendering: crispEdges;
  }
}

.supposing {
  margin-left: 0.25em;
  color: var(--brass);
}

.black {
  fill: var(--ink);
}

.white {
  fill: var(--ivory);
}

.endless {
  display: grid;
  grid-template-columns: repeat(auto-fit, minmax(8.5rem, 1fr));
  grid-auto-rows: 1fr;
  gap: 0.5rem;
}

.daily {
  flex-direction: column;
  gap: 0;
  padding-block: 0.3rem;
  line-height: 1.2;

  small {
    color: var(--quiet);
  }
}
