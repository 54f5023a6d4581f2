.notes {
  display: grid;
  grid-template-columns: repeat(auto-fit, minmax(min(100%, 24rem), 1fr));
  gap: 2.5rem 3.5rem;
}

.chapter {
  grid-template-rows: auto 1fr;
}

.chapter :global(:is(div:has(table), table, thead, tbody, tr, th, td)) {
  background: none;
}

.refuges {
  display: grid;
  align-content: space-around;
  gap: 1.2rem;
  max-height: 22rem;
  margin: 0;
  padding: 0;
  list-style: none;
}

li {
  display: grid;
  grid-template-columns: auto 1fr;
  gap: 0.3rem 1rem;
  margin: 0;
}

.swatch {
  grid-row: span 2;
  width: 2.8rem;
  height: 2.8rem;
  border: 1px solid rgb(255 255 255 / 0.25);
  border-radius: 50%;
}

li:first-child .bar {
  --bar-color: var(--missed);
}

/* A phone needs all of its width for "Second rematch" and three figures. */
@media (max-width: 430px) {
  .chapter :global(:is(th, td)) {
    padding-inline: 0.2rem;
    font-size: min(0.875rem, 3.8vw);
  }
}
