.cover {
  position: absolute;
  inset: 0;
  display: grid;
  place-content: center;
  justify-items: center;
  gap: 1rem;
  padding: 1rem;
  text-align: center;
  pointer-events: none;
}

.cover :global(button) {
  pointer-events: auto;
}

h2 {
  font-size: clamp(1.8rem, 7cqw, 3.2rem);
}

.banner {
  padding: 0.3em 0.9em;
  border-radius: 2em;
  background: rgb(12 18 11 / 0.88);
}

.zoomed {
  position: fixed;
  inset: 0;
  overflow: hidden;
  background: rgb(12 18 11 / 0.6);
  pointer-events: none;
}

.zoomed p {
  position: absolute;
  width: min(20rem, 85%);
  padding: 1.2rem;
  border: 1px solid var(--missed);
  border-radius: 14px;
  background: #111a10;
  font-size: 1.2rem;
  text-align: center;
  translate: -50% -50%;
}

.bird {
  color: var(--leaf);
  animation: bob 0.5s ease-in-out infinite alternate;
}

.bird :global(svg) {
  width: 4rem;
  height: 4rem;
}

@keyframes bob {
  to { transform: translateY(-0.8rem) rotate(-6deg); }
}

@media (prefers-reduced-motion: reduce) {
  .bird { animation: none; }
}
