.stage {
  position: relative;
  container-type: size;
  display: grid;
  place-items: center;
  overflow: hidden;
}

/* The whole trunk always fits in the stage, so no larva is ever off the screen. */
.trunk {
  position: relative;
  width: min(100cqw, 100cqh * var(--ratio));
  aspect-ratio: var(--ratio);
  user-select: none;
  -webkit-user-select: none;
}

/* A finger that slips still pecks, and doesn't scroll. A pinch zooms, which pauses the hunt. */
.trunk.hunting canvas {
  touch-action: pinch-zoom;
}

.trunk.hidden {
  visibility: hidden;
}

canvas {
  position: absolute;
  width: 100%;
  height: 100%;
  outline-offset: -3px;
  cursor: crosshair;
  touch-action: manipulation;
  -webkit-tap-highlight-color: transparent;
}
