canvas {
  display: block;
  width: 100%;
  height: auto;
  border-radius: 1.25rem;
  cursor: grab;
  /* A finger can still scroll the page, since the picture fills most of a phone's screen. */
  touch-action: pan-y;
}

canvas:active { cursor: grabbing }

.views {
  display: flex;
  flex-wrap: wrap;
  align-items: center;
  justify-content: space-between;
  gap: 0.375rem 1rem;
  margin-top: 0.625rem;
}

/* The caption keeps to its own line, or the dials below would jump as its length changed. */
@media (max-width: 52rem) {
  .views p { flex-basis: 100%; overflow: hidden; text-overflow: ellipsis; white-space: nowrap }
}
