h2 {
  color: var(--missed);
  font-size: clamp(1.4rem, 4.6vh, 2.2rem);
  font-style: italic;
  outline: none;
}

.summary {
  margin-top: -0.6rem;
}

.unsaved {
  display: grid;
  justify-items: start;
  gap: 0.4rem;
  color: var(--wrong);
  font-size: 0.85rem;
}

/* Upright, the review shares the window's height with the trunk, so it takes as little as it can. */
@media (orientation: portrait) {
  h2 {
    font-size: 1.4rem;
  }
}
