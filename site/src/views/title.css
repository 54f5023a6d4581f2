h1 {
  font-size: clamp(2rem, 6.4vh, 3.1rem);
  line-height: 1;
}

h1 em {
  display: block;
  color: var(--missed);
}

.specimen {
  display: grid;
  grid-template-columns: 8.5rem 1fr;
  gap: 1rem;
  align-items: center;
  margin: 0;
}

.specimen > div {
  padding: 0.25rem;
  border: 3px solid #a08c5c;
  border-radius: 50%;
  background: radial-gradient(circle at 35% 30%, #75634f, #3e3226);
}

.specimen figcaption {
  margin: 0;
  font-size: 0.9rem;
}

.specimen strong {
  color: var(--foreground);
}

.choices {
  display: flex;
  gap: 0.5rem;
}

.segmented {
  display: flex;
  flex: 1;
  min-width: 0;
}

.segmented button {
  flex: 1;
}

.rules {
  font-size: 0.85rem;
  text-align: center;
}
