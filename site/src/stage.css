canvas {
  display: block;
  width: 100%;
  height: auto;
  border-radius: 1.25rem;
  cursor: grab;
  /* A finger can still scroll the page, since the picture fills most of a phone's screen. */
  touch-action: pan-y;
}

canvas:active { cursor: grabbing }
