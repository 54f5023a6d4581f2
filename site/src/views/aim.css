.ring {
  position: absolute;
  width: 100%;
  height: 100%;
  filter: drop-shadow(0 0 2px #000);
  pointer-events: none;
}

circle {
  fill: none;
  stroke: #fff;
  stroke-dasharray: 26 11.7;
  stroke-width: 3;
}
