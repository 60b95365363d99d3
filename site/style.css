@import "stet/look";

@palette { color: #e2b659; gray: cool }

:root {
  --radius: 10px;
  --font-size: 15px;
  --font-heading: "Iowan Old Style", "Palatino Linotype", Palatino, Georgia, "Liberation Serif", serif;
  --night: #12141f;
  --panel: #1c2030;
  --line: #32384f;
  --felt: #3a4463;
  --socket: #566285;
  --ink: #0c0d14;
  --ivory: #f8f3e6;
  --brass: #e2b659;
  --alarm: #ff3355;
  --quiet: #a3abc6;
}

html {
  background: var(--night);
}

body {
  min-height: 100dvh;
  background: radial-gradient(90rem 50rem at 35% 0, #262b47, transparent 70%) no-repeat;
}

.page {
  --secondary: #2b3148;
  --accent: #38405d;
  --muted: #242a3e;
  max-width: 84rem;
  margin-inline: auto;
  padding: 0 1.5rem 1rem;
  background: none;
}

.masthead {
  display: flex;
  align-items: center;
  gap: 0.5rem;
  min-height: 4rem;

  hgroup {
    display: flex;
    flex-direction: row;
    align-items: center;
    gap: 1rem;
    margin-right: auto;
  }

  h1 {
    margin: 0;
    font-size: 1.6rem;
    font-weight: 500;
    white-space: nowrap;
  }

  em {
    color: var(--brass);
  }
}

.puzzle-name {
  margin: 0;
  padding-left: 1rem;
  border-left: 1px solid var(--line);
  color: var(--quiet);
  white-space: nowrap;
}

.table {
  display: grid;
  grid-template-columns: minmax(0, max(30rem, 100dvh - 5.5rem)) 25rem;
  justify-content: center;
  gap: 0 2rem;
}

.sidebar {
  display: grid;
  grid-template-columns: minmax(0, 1fr);
  align-content: start;
  gap: 0.75rem;
  padding-top: 2rem;
}

.waiting {
  display: flex;
  flex-wrap: wrap;
  align-items: center;
  place-content: center;
  gap: 0.75rem;
  min-height: 70dvh;
  outline: none;
  color: var(--quiet);
  text-align: center;

  span {
    font: italic 1.4rem var(--font-heading);
  }
}

@media (width >= 72rem) {
  .table {
    grid-template-columns: minmax(0, max(30rem, 100dvh - 5.5rem)) 28rem;
  }
}

@media (width < 56rem) {
  .page {
    max-width: 38rem;
    padding-inline: 0.75rem;
  }

  .masthead {
    min-height: 2.9rem;

    hgroup {
      display: block;
    }

    h1 {
      font-size: 1.2rem;
      line-height: 1.2;
    }
  }

  .puzzle-name {
    padding: 0;
    border: none;
    font-size: 0.85rem;
    line-height: 1.2;
  }

  .table {
    grid-template-columns: minmax(0, 1fr);
  }

  /* It's over the empty margin at the foot of the board. */
  .sidebar {
    position: relative;
    gap: 0.3rem;
    padding-top: 0;
  }

  /* Beads are too small to tap, so the card's link buttons come straight after the commands. The
     notice is next if it has news, and otherwise gives way to the row of mirrors. */
  .sidebar:has(.mirror-card) {
    .mirror-card {
      order: 1;
    }

    .notice:is(.hinting, .alarm, .patterned) {
      order: 2;
      min-height: 0;
    }

    .mirror-row {
      order: 3;
    }

    .notice {
      order: 4;
    }
  }

  .sidebar:has(.hinting, .alarm) .standing {
    display: none;
  }
}
