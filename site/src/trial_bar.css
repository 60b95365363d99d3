.trial-bar {
  display: flex;
  align-items: center;
  gap: 0.4rem;
  min-height: 3.6rem;
  padding: 0.4rem 0.6rem 0.4rem 1rem;
  border: 1px dashed var(--ivory);
  border-radius: 14px;
}

p {
  flex: 1;
  margin: 0;
  line-height: 1.2;
}

@media (width < 56rem) {
  .trial-bar {
    gap: 0.25rem;
    min-height: 2.85rem;
    padding: 0 0.25rem 0 0.6rem;
  }

  p {
    font-size: 0.85rem;
    line-height: 1.05;
  }

  button {
    min-height: 2.3rem;
    padding-inline: 0.4rem;
  }
}
