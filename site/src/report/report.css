.report {
  display: grid;
  grid-template-columns: minmax(0, 1fr);
  gap: clamp(2.5rem, 6vw, 4rem);
  max-width: 76rem;
  margin-inline: auto;
  padding: clamp(1.5rem, 5vw, 3.5rem) clamp(0.75rem, 3vw, 2.5rem);
}

footer {
  display: grid;
  justify-items: center;
  gap: 0.8rem;
  text-align: center;
}
