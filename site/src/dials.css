.dials {
  display: grid;
  grid-template-columns: repeat(3, minmax(0, 1fr));
  gap: clamp(0.875rem, 1.5vw, 1.25rem);
  scroll-margin-top: 1rem;
}

.dial { display: grid; gap: 0.375rem }
.width { --tint: #ff8493 }
.height { --tint: #62e3a0 }
.depth { --tint: #74c0ff }

h2 {
  display: flex;
  justify-content: center;
  gap: 0.5em;
  color: var(--tint);
  font: 600 0.95rem var(--font-sans);

  span { min-width: 2.2em; color: var(--foreground); font-variant-numeric: tabular-nums }
}

svg {
  width: 100%;
  max-width: 10rem;
  margin-inline: auto;
  border-radius: 50%;
  outline-offset: -2px;
  cursor: pointer;
  touch-action: none;
  user-select: none;
}

.ring { fill: var(--panel); stroke: var(--line); stroke-width: 10 }
.mark { stroke: var(--soft); stroke-width: 0.9 }
.graph { fill: none; stroke: var(--tint); stroke-width: 1.6; stroke-linejoin: round; stroke-linecap: round }
.knob { fill: #fff; stroke: var(--tint); stroke-width: 4; filter: drop-shadow(0 0 3px var(--tint)) }

.frequencies { display: grid; grid-template-columns: repeat(4, minmax(0, 1fr)); gap: 2px }

button {
  height: 1.9rem;
  border-radius: 6px;
  background: var(--line);
  font-weight: 600;
  text-align: center;
}

button:hover { filter: brightness(1.25) }

/* These can still be chosen, to see why they don't make a knot. */
button.clash { background: var(--panel); color: #8290b2; font-weight: 400 }
button[aria-pressed=true] { background: var(--tint); color: var(--night) }

/* On a phone, the determinant has to be in sight while a dial is turned. */
@media (max-width: 52rem) {
  .hint { order: 1 }
}
