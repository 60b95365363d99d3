.toolbar {
  display: flex;
  gap: 0.4rem;

  > :not(.icon) + .icon {
    margin-left: auto;
  }
}
