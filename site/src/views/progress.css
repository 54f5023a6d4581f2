.progress {
  container-type: inline-size;
  display: grid;
  gap: 0.5rem;
}

/* The longest name, "Second rematch", has to fit beside the clock. */
h1 {
  font-size: min(clamp(1.2rem, 4.4vh, 2.1rem), 13.5cqw);
  white-space: nowrap;
}

.steps {
  display: flex;
  gap: 4px;
}

span {
  flex: 1;
  height: 5px;
  border-radius: 3px;
  background: var(--line);
}

.reached {
  background: var(--leaf);
}

.rematch {
  margin-left: 8px;
}

.rematch.reached {
  background: var(--missed);
}
