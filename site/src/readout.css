.readout {
  display: grid;
  gap: 0.75rem;
  padding: 1rem 1.125rem;
  border-radius: 1rem;
  background: var(--panel);
}

dl { display: flex; align-items: start; gap: clamp(1rem, 2.5vw, 2rem) }
dt { color: var(--soft); font-size: 0.85rem; white-space: nowrap }
dd { font: 1.5rem / 3.25rem var(--font-heading); font-variant-numeric: lining-nums; white-space: nowrap }
#gap { min-width: 3.4em }

.determinant { flex: 1 }
.determinant dd { color: var(--gold); font-size: clamp(2rem, 4vw, 3.25rem) }
.too-close dd { color: var(--alarm) }

/* The height is fixed, so that nothing jumps while a dial is being dragged. */
.news {
  display: flex;
  gap: 0.625rem;
  min-height: 5.25rem;
  padding: 0.625rem 0.75rem;
  border-radius: 0.625rem;
  background: color-mix(in srgb, var(--tone) 12%, transparent);
  color: var(--tone);

  :global(svg) { flex: none; margin-top: 0.15rem; font-size: 1.15rem }
  strong { display: block; font-size: 1.05rem }
  span { color: var(--foreground) }
}

.quiet { --tone: var(--soft) }
.changed { --tone: var(--gold) }
.touch { --tone: var(--alarm) }
