.stage {
  position: relative;
  container-type: size;
  display: grid;
  place-items: center;
  overflow: hidden;
}

/* The whole trunk always fits in the stage, so no larva is ever off the screen. */
.trunk {
  position: relative;
  width: min(100cqw, 100cqh * var(--ratio));
  aspect-ratio: var(--ratio);
  user-select: none;
  -webkit-user-select: none;
}

/* A pinch would push larvae off the screen. */
.trunk.hunting canvas {
  touch-action: none;
}

.trunk.hidden {
  visibility: hidden;
}

canvas {
  position: absolute;
  width: 100%;
  height: 100%;
  outline-offset: -3px;
  cursor: crosshair;
  touch-action: manipulation;
  -webkit-tap-highlight-color: transparent;
}
