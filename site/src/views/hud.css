.hud {
  display: grid;
  gap: inherit;
}

.clock {
  display: grid;
  gap: 0.3rem;
}

.clock.low {
  --bar-color: var(--wrong);
}

.clock p {
  font-size: clamp(1.6rem, 8vh, 4rem);
  font-variant-numeric: tabular-nums;
  font-weight: 600;
  line-height: 1.2;
  white-space: nowrap;
}

.clock.low p {
  color: var(--bar-color);
}

.crop {
  display: grid;
  grid-template-columns: repeat(4, minmax(0, 1fr));
  gap: 0.5rem;
}

.crop div {
  aspect-ratio: 1;
  border-radius: 50%;
  background: var(--well);
}

.crop div:has(:global(canvas)) {
  background: #57503f;
}

.tally {
  display: flex;
  flex-wrap: wrap;
  justify-content: space-between;
  column-gap: 0.6rem;
}

.tally span {
  color: var(--wrong);
}

.buttons {
  display: grid;
  grid-template-columns: 1fr 1fr;
  gap: 0.5rem;
}

.keys {
  font-size: 0.8rem;
}

@media (hover: none), (orientation: portrait), (max-height: 500px) {
  .keys { display: none; }
}

@media (max-height: 680px) {
  .crop { grid-template-columns: repeat(6, minmax(0, 1fr)); }
}

/* Upright, the panel is a strip above the trunk. Its height never changes, so the trunk stays put. */
@media (orientation: portrait) {
  .hud {
    grid-template-columns: minmax(0, 1fr) auto;
    grid-template-rows: auto 2.75rem;
    gap: 0.25rem 1rem;
    align-items: center;
  }

  .clock { width: 7.5rem; text-align: right; }
  .clock p { font-size: 1.5rem; }
  .crop { display: none; }
  .tally { font-size: 0.9rem; line-height: 1.2; }
  .buttons span { position: absolute; overflow: hidden; width: 1px; height: 1px; clip-path: inset(50%); }
}
