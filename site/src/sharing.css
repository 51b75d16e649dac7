.received {
  display: flex;
  flex-wrap: wrap;
  align-items: center;
  justify-content: center;
  gap: 1.5rem 3rem;

  > :global(canvas) { align-self: start; width: min(100%, max(22rem, 60vh)) }
  .stack { flex: 0 1 24rem }
  .stack.listing { flex-grow: 1; max-width: 34rem }
  h2 { font: 1.75rem var(--font-heading) }
}

label { flex-basis: 100% }
