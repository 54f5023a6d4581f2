svg {
  position: absolute;
  width: 100%;
  height: 100%;
  overflow: visible;
  pointer-events: none;
  animation: appear 0.6s;
}

.dusk {
  fill: rgb(12 18 11 / 0.58);
}

.missed {
  fill: none;
  stroke: var(--missed);
  stroke-width: 3;
}

text {
  fill: #f2f0e4;
  stroke: rgb(12 18 11 / 0.75);
  stroke-width: 5;
  stroke-linejoin: round;
  paint-order: stroke;
  font-size: 17px;
  text-anchor: middle;
  dominant-baseline: central;
}

@keyframes appear {
  from { opacity: 0; }
}
