.field {
  position: relative;
  aspect-ratio: 1000 / 880;
  overflow: hidden;
  border-radius: 18px;
  background: #e9eefa;
}

canvas {
  position: absolute;
  inset: 0;
  width: 100%;
  height: 100%;
}

#board {
  touch-action: manipulation;
  -webkit-tap-highlight-color: transparent;
}

.pointing {
  cursor: pointer;
}

/* This dims the scenery, and leaves the tracks and the animals above it as clear as ever. */
.night {
  position: absolute;
  inset: 0;
  background: radial-gradient(closest-corner, #d6e3fb 25%, #b4c6ef 62%, #5d71b4);
  mix-blend-mode: multiply;
  transition: opacity 1s;
}

.snowfall {
  pointer-events: none;
}

@media (prefers-reduced-motion: reduce) {
  .snowfall {
    display: none;
  }
}
