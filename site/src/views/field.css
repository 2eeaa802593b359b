.field {
  position: relative;
  aspect-ratio: 1000 / 880;
  overflow: hidden;
  border-radius: 18px;
  background: #e9eefa;
  box-shadow: 0 12px 48px #0007;
}

canvas {
  position: absolute;
  inset: 0;
  width: 100%;
  height: 100%;
}

#board {
  touch-action: manipulation;
  -webkit-tap-highlight-color: transparent;
}

.pointing {
  cursor: pointer;
}
