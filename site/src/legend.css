.legend {
  display: grid;
  align-content: space-evenly;
  min-height: 15.5rem;
  margin: 0;
  padding: 0.25rem 1rem;
  border: 1px solid var(--line);
  border-radius: 14px;
}

li {
  display: grid;
  grid-template-columns: 2rem 1fr;
  align-items: center;
  gap: 0.85rem;
  margin: 0;
  color: var(--quiet);
}

svg {
  color: #6fd3ff;
}

text {
  fill: var(--ink);
  font-size: 24px;
  font-weight: 700;
  text-anchor: middle;
  dominant-baseline: central;
}

.gilt {
  fill: none;
  stroke: #a8946a;
  stroke-width: 2;
}
