.checklist { margin-top: 0.5rem; padding-top: 1.25rem; border-top: 1px solid var(--line) }
.tally { flex-grow: 1; font: 1.25rem var(--font-heading); font-variant-numeric: lining-nums }

ol {
  display: grid;
  grid-template-columns: repeat(auto-fill, minmax(min(16rem, 100%), 1fr));
  gap: 0.5rem;
  margin: 0;
  padding: 0;
  list-style: none;
}

.entry {
  display: grid;
  grid-template-columns: 4rem minmax(0, 1fr);
  place-items: start;
  gap: 0.125rem 0.625rem;
  margin: 0;
  padding: 0.375rem;
  border: 1px solid var(--line);
  border-radius: 0.875rem;

  :global(canvas) { grid-row: span 2; align-self: center }
}

.number {
  align-self: end;
  color: var(--gold);
  font: 1.15rem var(--font-heading);
  font-variant-numeric: lining-nums;
}

/* The marks differ in shape and icon too, so nobody has to go by color alone. */
.mark {
  display: flex;
  align-items: center;
  gap: 0.3rem;
  padding-block: 0.1rem;
  font-size: 0.8rem;
  font-weight: 600;
}

.held .mark { color: #7fe0a8 }

.missing {
  border-color: var(--gold);
  background: var(--panel);

  .mark { padding-inline: 0.5rem; border-radius: 1rem; background: var(--gold); color: var(--night) }
}

.undecided {
  border: 1px dashed #6676a3;

  .mark { color: var(--soft) }
}
