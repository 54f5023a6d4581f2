.verdicts {
  display: grid;
  grid-column: 1 / -1;
  grid-template-columns: repeat(auto-fit, minmax(min(100%, 14rem), 1fr));
  gap: 0.6rem 1rem;
  margin: 0;
  padding: 0;
  list-style: none;
}

li {
  display: grid;
  align-content: start;
  gap: 0.2rem;
  margin: 0;
}

h2 {
  font-size: 1.1rem;
}

.figure {
  color: var(--missed);
  font-family: var(--font-heading);
  font-size: 1.7rem;
  font-style: italic;
  font-weight: 600;
}
