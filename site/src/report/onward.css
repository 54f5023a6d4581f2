.onward {
  display: grid;
  grid-template-columns: minmax(0, 1fr);
  gap: 0.8rem;
  padding-top: 1rem;
  border-top: 1px solid var(--line);
}

h2 {
  font-size: 1.3rem;
}

button {
  justify-self: start;
}

/* There's more width here than in a review, and the button should stay near the verdict. */
@media (orientation: landscape) {
  .onward :global(ul.parents[aria-label]) {
    grid-template-columns: repeat(auto-fill, minmax(4rem, 1fr));
    max-width: none;
  }
}
