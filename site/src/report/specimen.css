.specimen {
  display: grid;
  gap: 0.8rem;
}

.close-up {
  justify-self: center;
  width: min(12.5rem, 45vw);
}

h3 {
  font-size: 1.3rem;
  text-align: center;
}

dl {
  display: grid;
  grid-template-columns: auto 1fr;
  gap: 0.25rem 1rem;
  margin: 0;
}

dt, dd {
  margin: 0;
}

dt {
  color: var(--muted-foreground);
  font-weight: 400;
}

dd {
  text-align: right;
}

p {
  padding-top: 0.8rem;
  border-top: 1px solid var(--line);
}

.line {
  display: grid;
  grid-template-columns: repeat(6, minmax(0, 4rem));
  gap: 0.25rem;
}
