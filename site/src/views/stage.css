.stage {
  position: relative;
  aspect-ratio: 1200 / 780;
  overflow: hidden;
  background: #8fae62;
}

canvas {
  position: absolute;
  inset: 0;
  width: 100%;
  height: 100%;
}
