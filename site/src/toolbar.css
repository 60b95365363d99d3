.toolbar {
  display: flex;
  gap: 0.4rem;
  container-type: inline-size;

  /* Whatever else makes the row too long, these give way. */
  > .icon {
    flex-shrink: 1;
    min-width: 0;
  }

  > :not(.icon) + .icon {
    margin-left: auto;
  }
}

/* The words lose their icons where the row is short of room: for a finger's larger buttons, on a phone
   or in a narrow sidebar. */
@media (pointer: coarse), (width < 30rem), (56rem <= width < 72rem) {
  @container (width < 31rem) {
    .toolbar > :not(.icon) :global(svg) {
      display: none;
    }
  }
}

/* A phone or a narrow sidebar has room for all six in one row only if they're smaller. */
@media (width < 30rem), (56rem <= width < 72rem) {
  .toolbar {
    gap: 0.25rem;

    > * {
      height: 2.4rem;
      min-height: 0;
    }

    > .icon {
      flex-basis: 2.1rem;
    }

    > :not(.icon) {
      padding-inline: 0.5rem;
      font-size: 0.9rem;
    }
  }
}
