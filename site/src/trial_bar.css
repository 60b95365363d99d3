.trial-bar {
  display: flex;
  align-items: center;
  gap: 0.4rem;
  min-height: 3.6rem;
  padding: 0.4rem 0.6rem 0.4rem 1rem;
  border: 1px dashed var(--ivory);
  border-radius: 14px;
}

p {
  flex: 1;
  margin: 0;
  line-height: 1.2;
}
