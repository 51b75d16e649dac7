.album { margin-top: 3.5rem; padding-top: 2rem; border-top: 1px solid var(--line) }

h2 { font: 1.6rem var(--font-heading) }
h2 span { color: var(--soft); font: 0.9rem var(--font-sans) }

.about { max-width: 44rem; color: var(--soft) }

.places {
  display: grid;
  grid-template-columns: repeat(auto-fill, minmax(clamp(5.75rem, 11vw, 7.25rem), 1fr));
  gap: clamp(0.375rem, 1vw, 0.75rem);
  margin: 0;
  padding: 0;
  list-style: none;
}

.place {
  position: relative;
  display: grid;
  grid-template-rows: auto auto 2rem;
  justify-items: center;
  gap: 0.25rem;
  margin: 0;
  padding: 1.25rem 0.375rem 0.5rem;
  border: 1px solid var(--line);
  border-radius: 0.875rem;
  color: var(--soft);
}

/* Each bauble hangs from the top of its place by a thread. */
.place::before {
  position: absolute;
  inset: 0 auto auto 50%;
  height: 1.375rem;
  border-left: 1px solid currentColor;
  opacity: 0.5;
  content: "";
}

.filled {
  --glow: color-mix(in srgb, var(--tint) 22%, transparent);
  background: radial-gradient(circle at 50% 38%, var(--glow), transparent 62%) var(--panel);
  color: var(--gold);
}

.picture { display: grid; width: 90%; aspect-ratio: 1; border-radius: 50% }
button.picture:hover { filter: brightness(1.3) }

.missing {
  place-content: center;
  border: 1px dashed #46578a;
  color: #6676a3;
  font: 2rem var(--font-heading);
  scale: 0.94;
}

.number { font: 1.15rem var(--font-heading); font-variant-numeric: lining-nums }

.rare {
  position: absolute;
  inset: 0.3rem 0.3rem auto auto;
  padding: 0 0.35rem;
  border-radius: 1rem;
  background: #4a1d3d;
  color: #ffb8dc;
  font-size: 0.7rem;
  font-weight: 600;
}

.offer { align-self: center }
.hung { color: var(--soft); font-size: 0.8rem; white-space: nowrap }
