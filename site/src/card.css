.mirror-row {
  display: flex;
  gap: 2px;
}

.mirror-button {
  display: grid;
  flex: 0 1 3.5rem;
  justify-content: center;
  justify-items: center;
  gap: 0.2rem;
  min-width: 0;
  padding: 0.4rem 0;
  border-radius: var(--radius);

  &[aria-pressed="true"] {
    background: var(--line);
  }
}

.face {
  display: grid;
  place-items: center;
  width: min(1.85rem, 8.5vw);
  aspect-ratio: 1;
  border: 2px solid currentColor;
  border-radius: 50%;
  background: currentColor;
  font-weight: 700;
  line-height: 1;
  -webkit-text-fill-color: var(--ink);

  :is([data-standing="met"], [data-standing="caught"]) > & {
    background: none;
    -webkit-text-fill-color: currentColor;
  }

  :is([data-standing="too_many"], [data-standing="too_few"]) > & {
    outline: 3px solid var(--alarm);
  }
}

.name {
  font-size: min(0.75rem, 2.8vw);
  font-weight: 500;
  line-height: 1.1;
}

/* One tick for each pair: tall if it differs, short if it matches, and gray while it's unknown. */
.tally {
  display: flex;
  align-items: center;
  gap: 2px;
  height: 11px;

  i {
    width: 3px;
    height: 4px;
    border-radius: 1px;
    background: currentColor;
  }

  [data-relation="opposite"] {
    height: 11px;
  }

  [data-relation="unknown"] {
    background: var(--socket);
  }
}

.mirror-card {
  min-height: 15.5rem;
  margin: 0;
  padding: 0.9rem 1rem 1rem;
  border: 1px solid var(--line);
  border-radius: 14px;
  background: var(--panel);

  header {
    display: flex;
    align-items: center;
    justify-content: space-between;
    min-height: 2.1rem;
  }

  h2 {
    margin: 0;
    color: inherit;
    font-family: var(--font-heading);
    font-size: 1.3rem;
  }

  header [aria-pressed="true"] {
    background: var(--brass);
    color: var(--ink);
  }

  ul {
    display: grid;
    grid-template-columns: 1fr 1fr;
    gap: 0.5rem 1.75rem;
    margin: 0;
    padding: 0;
  }

  li {
    display: grid;
    grid-template-columns: repeat(4, 1fr);
    gap: 3px;
    height: 2.3rem;
    margin: 0;
  }
}

.standing {
  min-height: 2lh;
  margin: 0.25rem 0 0.6rem;
  color: var(--foreground);
}

.swatch {
  display: grid;
  place-items: center;
  border-radius: 6px;
  background: var(--socket);
  color: white;
  font-size: 0.8rem;

  &[data-shade="black"] {
    background: var(--ink);
    box-shadow: inset 0 0 0 1px var(--socket);
  }

  &[data-shade="white"] {
    background: var(--ivory);
    color: var(--ink);
  }
}

.link-button {
  display: grid;
  place-content: center;
  min-width: 0;
  min-height: 0;
  padding: 0;
  border: 1.5px solid var(--line);
  border-radius: 1rem;
  color: inherit;
  font-size: 1.2rem;

  span {
    color: var(--quiet);
  }

  &.shaded-so {
    border-color: currentColor;

    span {
      color: inherit;
    }
  }

  &[aria-pressed="true"] {
    background: currentColor;

    span {
      color: var(--ink);
    }
  }
}

/* A sure link that a trial has locked is no less a link. */
.link-button[aria-pressed="true"]:disabled {
  opacity: 1;
}

/* A trial mark is a diamond here, as on the board. */
.diamond {
  --diamond: polygon(50% 0, 100% 50%, 50% 100%, 0 50%);

  &.face {
    border-radius: 0;
    clip-path: var(--diamond);
    scale: 1.2;
  }

  &:is(.link-button, .swatch) {
    position: relative;
    isolation: isolate;

    &::before {
      content: "";
      position: absolute;
      z-index: -1;
    }
  }

  &.link-button {
    border-color: transparent;
    background: none;

    &::before {
      inset: -3px;
      background: currentColor;
      clip-path: var(--diamond);
    }
  }

  &.swatch::before {
    top: 50%;
    left: 50%;
    height: 66%;
    aspect-ratio: 1;
    border: 1.5px solid currentColor;
    translate: -50% -50%;
    rotate: 45deg;
  }
}

/* The standing goes last, so that no button moves from under a finger as its words change. */
@media (width < 56rem) {
  .mirror-button {
    padding-block: 0.2rem;
  }

  .mirror-card {
    display: grid;
    gap: 0.2rem;
    min-height: 0;
    padding: 0.25rem 0.5rem 0.4rem;

    header {
      min-height: 1.7rem;
    }

    header button {
      min-height: 1.7rem;
    }

    h2 {
      font-size: 1.1rem;
    }

    ul {
      gap: 3px 1rem;
    }

    li {
      grid-template-columns: 3fr 4fr 4fr 3fr;
      height: 2.15rem;
    }
  }

  .diamond.swatch::before {
    height: 56%;
  }

  .standing {
    order: 1;
    margin: 0;
    font-size: 0.85rem;
    line-height: 1.25;
  }
}
