.rematch {
  display: grid;
  grid-template-columns: minmax(0, 5fr) minmax(0, 6fr);
  gap: 2rem 3.5rem;
  align-items: center;
}

.verdict {
  display: grid;
  gap: 1rem;
}

.eyebrow {
  color: var(--leaf);
  font-size: 0.8rem;
  letter-spacing: 0.14em;
  text-transform: uppercase;
}

h1 {
  font-size: clamp(2.2rem, 4.6vw, 3.6rem);
  line-height: 1.05;
  outline: none;
}

em {
  color: var(--missed);
}

.bouts {
  display: grid;
  gap: 1.5rem;
  margin: 0;
  padding: 0;
  list-style: none;
}

li {
  display: grid;
  gap: 0.5rem;
  margin: 0;
}

.evolved {
  --bar-color: var(--missed);
}

.brood {
  display: grid;
  grid-template-columns: repeat(12, minmax(0, 1fr));
  gap: 0.9%;
}

@media (max-width: 800px) {
  .rematch { grid-template-columns: minmax(0, 1fr); }
}
