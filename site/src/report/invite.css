.invite {
  display: grid;
  gap: 0.6rem;
  width: min(100%, 32rem);
  margin-top: 1.5rem;
}

.invite > div {
  display: grid;
  grid-template-columns: minmax(0, 1fr) auto;
  gap: 0.5rem;
}
