.titled {
  width: min(48rem, 100vw - 1.5rem);
  max-width: none;
  border: 1px solid var(--line);
  background: var(--panel);
}

header {
  display: flex;
  align-items: center;
  justify-content: space-between;
}

h2 {
  margin: 0;
  font-family: var(--font-heading);
  font-size: 1.7rem;
  font-weight: 500;
}
