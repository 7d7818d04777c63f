.stage {
  position: relative;
  container-type: inline-size;
  aspect-ratio: 1200 / 780;
  overflow: hidden;
  background: #8fae62;
}

canvas {
  position: absolute;
  inset: 0;
  width: 100%;
  height: 100%;
}

/* A finger that starts up or down scrolls, unless stage.stet finds it on someone to carry. */
#ground { touch-action: pan-y pinch-zoom; }

.over-target { cursor: pointer; }
.carrying { cursor: grabbing; }
