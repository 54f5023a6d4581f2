.family {
  display: grid;
  grid-template-columns: minmax(0, 1fr) 19rem;
  gap: 1rem 2rem;
  align-items: start;
}

.picked {
  position: sticky;
  top: 1rem;
  scroll-margin: 0.5rem;
}

.tree {
  position: relative;
  margin-left: 1.7rem;
}

svg {
  position: absolute;
  width: 100%;
  height: 100%;
}

path {
  fill: none;
  stroke: #66774f;
  stroke-width: 1.3;
  vector-effect: non-scaling-stroke;
}

path.in-line {
  stroke: #fff;
  stroke-width: 3;
}

.generation {
  position: relative;
  display: grid;
  grid-template-columns: repeat(12, minmax(0, 1fr));
  align-items: center;
  aspect-ratio: 7.2;
}

.numeral {
  position: absolute;
  left: -1.7rem;
  color: var(--muted-foreground);
}

label {
  position: relative;
  display: block;
  min-height: 0;
  margin: 6%;
  padding: 0;
  border-radius: 50%;
  transition: scale 0.15s;
  scroll-margin: 1rem;
}

label:hover {
  scale: 1.12;
}

input {
  position: absolute;
  inset: 0;
  width: 100%;
  height: 100%;
  margin: 0;
  opacity: 0;
  cursor: pointer;
}

label.in-line {
  box-shadow: 0 0 0 3px #fff;
}

label:has(:checked) {
  box-shadow: 0 0 0 3px #fff, 0 0 18px 5px #fff8;
}

label:has(:focus-visible) {
  outline: 2px solid var(--leaf);
  outline-offset: 5px;
}

@media (max-width: 900px) {
  .generation { aspect-ratio: 6; }
}

/* With no room beside the tree, the close-up sticks to the foot of the window, and a larva that's
   picked is scrolled clear of it. */
@media (max-width: 640px), (max-width: 900px) and (orientation: portrait) {
  .family { display: block; }
  .picked { top: auto; bottom: 0.5rem; max-width: 26rem; margin: 0.5rem 0 0 1.7rem; }
  label { scroll-margin-bottom: 16.5rem; }
}
