.hanging { display: grid; gap: 0.375rem }
.hanging a { display: inline-flex; align-items: center; gap: 0.25rem }

.shelf {
  display: grid;
  grid-template-columns: repeat(auto-fill, minmax(5.5rem, 1fr));
  gap: 0.5rem;
}

/* The handle goes in a corner, to leave the row to the picture. */
.shelf :global(.sortable-row) { position: relative; display: block; padding: 0.625rem 0.5rem 0.25rem }

.shelf :global(.sortable-handle) {
  position: absolute;
  inset: 0 auto auto 0;
  z-index: 1;
  width: 1.5rem;
  min-width: 0;
  height: 1.5rem;
  min-height: 0;
  margin: 0;
  padding: 3px 6px;
  opacity: 0.6;
}

.open {
  display: grid;
  width: 100%;
  justify-items: center;
  color: var(--gold);
  font: 1.05rem var(--font-heading);
}

.remove {
  position: absolute;
  inset: 0 0 auto auto;
  display: grid;
  place-content: center;
  width: 1.5rem;
  height: 1.5rem;
  border-radius: 50%;
  color: var(--soft);
}

.remove:hover { background: var(--line); color: var(--alarm) }
