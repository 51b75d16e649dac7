.complete {
  display: flex;
  align-items: center;
  gap: 0.75rem;
  padding: 0.875rem 1.125rem;
  border-radius: 0.875rem;
  background: color-mix(in srgb, var(--gold) 14%, transparent);
  color: var(--gold);
  font: 1.25rem var(--font-heading);

  :global(svg) { flex: none }
}

/* On a phone the report has its own line, or the places would jump as its length changed. */
@media (max-width: 52rem) {
  .hint { flex-basis: 100% }
}
