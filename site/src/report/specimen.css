.specimen {
  display: grid;
  gap: 0.8rem;
}

.close-up {
  justify-self: center;
  width: min(12.5rem, 45vw);
}

h3 {
  font-size: 1.3rem;
  text-align: center;
}

dl {
  display: grid;
  grid-template-columns: auto 1fr;
  gap: 0.25rem 1rem;
  margin: 0;
}

dt, dd {
  margin: 0;
}

dt {
  color: var(--muted-foreground);
  font-weight: 400;
}

dd {
  text-align: right;
}

p {
  padding-top: 0.8rem;
  border-top: 1px solid var(--line);
}

.line {
  display: grid;
  grid-template-columns: repeat(6, minmax(0, 4rem));
  gap: 0.25rem;
}

/* In a small window, the portrait goes beside the facts, so that there's room for the tree too. */
@media (max-width: 900px), (max-height: 680px) {
  .specimen.well {
    grid-template-columns: minmax(4.5rem, 1fr) minmax(0, 12.2rem);
    gap: 0.3rem 0.8rem;
    padding: 0.7rem;
    background: #0f160e;
    font-size: 0.85rem;
    line-height: 1.3;
  }

  .close-up {
    grid-row: span 2;
    align-self: center;
    width: min(100%, 7.5rem);
  }

  h3 {
    font-size: 1.05rem;
    text-align: left;
  }

  dl { gap: 0.1rem 0.5rem; }
  dt, dd { font-size: inherit; line-height: inherit; }
  p, .line { grid-column: 1 / -1; }
  p { padding-top: 0.3rem; }
  .line { grid-template-columns: repeat(14, minmax(0, 1fr)); gap: 1px; }
}
