.notice {
  display: grid;
  align-content: space-between;
  justify-items: start;
  gap: 0.6rem;
  min-height: 11.5rem;
  padding: 0.9rem 1rem;
  border: 1px solid var(--line);
  border-radius: 14px;
  background: var(--panel);
  outline: none;

  h2 {
    margin: 0 0 0.25rem;
    font-family: var(--font-heading);
    font-size: 1.3rem;
  }

  p {
    margin: 0;
    color: #d5daea;
  }

  .aside {
    margin-top: 0.3rem;
    color: var(--ivory);
  }
}

.alarm {
  border-color: var(--alarm);
  background: #341826;

  h2 {
    color: #ff9aa9;
  }
}

.hinting {
  border-color: var(--brass);

  h2 {
    color: var(--brass);
  }
}

@media (width < 56rem) {
  .notice {
    gap: 0.3rem;
    min-height: 8.5rem;
    padding: 0.4rem 0.6rem;

    h2 {
      margin: 0;
      font-size: 1.1rem;
    }

    p {
      font-size: 0.9rem;
      line-height: 1.25;
    }

    .row {
      --gap: 0.3rem;
    }

    button {
      min-height: 2.15rem;
      padding-inline: 0.5rem;
    }
  }

  /* A trial's bar leaves no room on the screen for a button under the hint. */
  .trying:has(.do-it) {
    position: relative;
    padding-top: 0.25rem;

    h2 {
      align-content: center;
      min-height: 2.15rem;
      padding-right: 6.25rem;
    }

    .do-it {
      position: absolute;
      top: 0.25rem;
      right: 0.3rem;
    }
  }
}
