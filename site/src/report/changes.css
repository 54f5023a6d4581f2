.charts {
  display: grid;
  grid-template-columns: repeat(4, minmax(0, 1fr));
  gap: 1rem;
}

.charts.long {
  grid-template-columns: repeat(2, minmax(0, 1fr));
}

figure {
  display: grid;
  align-content: space-between;
  gap: 0.8rem;
  margin: 0;
}

h3 {
  font-size: 1.25rem;
}

figcaption p {
  color: var(--muted-foreground);
  font-size: 0.9rem;
}

svg {
  width: 100%;
}

text {
  fill: var(--muted-foreground);
  font-size: 10px;
  text-anchor: middle;
}

.rule {
  stroke: var(--line);
}

circle {
  fill: var(--leaf);
  opacity: 0.55;
}

polyline {
  fill: none;
  stroke: #fff;
  stroke-width: 2;
  stroke-linejoin: round;
}

rect {
  stroke: rgb(255 255 255 / 0.22);
  stroke-width: 0.5;
}

@media (max-width: 900px) {
  .charts { grid-template-columns: repeat(2, minmax(0, 1fr)); gap: 0.6rem; }
  figure.well { padding: 0.8rem; }
}

@media (max-width: 640px) {
  .charts.long { grid-template-columns: minmax(0, 1fr); }
}
