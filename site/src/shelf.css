.hanging { display: grid; gap: 0.375rem }
.hanging a { display: inline-flex; align-items: center; gap: 0.25rem }

.shelf {
  display: grid;
  grid-template-columns: repeat(auto-fill, minmax(5.5rem, 1fr));
  gap: 0.5rem;
}

.tile { position: relative }

.open {
  display: grid;
  width: 100%;
  justify-items: center;
  color: var(--gold);
  font: 1.05rem var(--font-heading);
}

canvas { width: 100%; height: auto }

.remove {
  position: absolute;
  inset: -0.25rem -0.25rem auto auto;
  display: grid;
  place-content: center;
  width: 1.5rem;
  height: 1.5rem;
  border-radius: 50%;
  color: var(--soft);
}

.remove:hover { background: var(--line); color: var(--alarm) }
