.parents {
  display: grid;
  grid-template-columns: repeat(3, minmax(0, 6.5rem));
  gap: 0.6rem 0.9rem;
  margin: 0;
  padding: 0;
  list-style: none;
}

.parents.many {
  grid-template-columns: repeat(auto-fill, minmax(3.2rem, 1fr));
  max-width: 19.5rem;
  font-size: 0.85rem;
}

li {
  display: grid;
  margin: 0;
  line-height: 1.2;
  text-align: center;
}

li small {
  white-space: nowrap;
}

li strong {
  margin-top: 0.3rem;
}

.missed strong {
  color: var(--missed);
}

/* Upright, a review shares the window's height with the trunk, so these take as little as they can. */
@media (orientation: portrait) {
  .parents {
    grid-template-columns: repeat(3, minmax(0, 4.2rem));
    font-size: 0.85rem;
  }

  .parents:has(li:nth-child(4)) {
    grid-template-columns: repeat(auto-fill, minmax(3.2rem, 1fr));
    gap: 0.4rem;
    max-width: none;
  }
}
