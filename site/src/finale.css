.gleam {
  fill: #fff3d0;
  pointer-events: none;
  opacity: 0.4;
}

@media (prefers-reduced-motion: no-preference) {
  .gleam path {
    animation: sweep 1.4s 0.4s ease-in-out both;
  }

  .plaque {
    animation: rise 0.7s both;
  }
}

@media (prefers-reduced-motion: reduce) {
  .gleam {
    display: none;
  }
}

.plaque {
  display: grid;
  place-content: center;
  justify-items: center;
  gap: 0.4rem;
  min-height: 15.5rem;
  border: 5px double #8a7648;
  border-radius: 14px;
  background: radial-gradient(circle at 50% 30%, #3b3526, var(--panel) 75%);
  color: var(--brass);

  h2 {
    margin: 0;
    font: italic 500 2.6rem/1.1 var(--font-heading);
  }

  p {
    margin: 0;
    color: #d5daea;
  }
}

@keyframes sweep {
  from {
    translate: -10px;
  }

  to {
    translate: 162px;
  }
}

@keyframes rise {
  from {
    opacity: 0;
    translate: 0 0.75rem;
  }
}
