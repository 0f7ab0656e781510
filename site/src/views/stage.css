.stage {
  grid-area: stage;
  position: relative;
  overflow: hidden;
  container-type: size;
}

canvas {
  position: absolute;
  inset: 0;
  width: 100%;
  height: 100%;
  touch-action: none;
  cursor: grab;
  outline-offset: -2px;
}

canvas:active { cursor: grabbing }
