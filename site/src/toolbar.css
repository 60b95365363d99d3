.toolbar {
  display: flex;
  gap: 0.4rem;

  > :not(.icon) + .icon {
    margin-left: auto;
  }
}

/* A phone or a narrow sidebar has room for all six in one row only if the words go without their icons. */
@media (width < 30rem), (56rem <= width < 72rem) {
  .toolbar {
    gap: 0.25rem;

    > * {
      height: 2.4rem;
      min-height: 0;
    }

    > .icon {
      flex: 0 1 2.1rem;
      min-width: 0;
    }

    > :not(.icon) {
      padding-inline: 0.5rem;
      font-size: 0.9rem;

      :global(svg) {
        display: none;
      }
    }
  }
}
