.received {
  display: flex;
  flex-wrap: wrap;
  align-items: center;
  justify-content: center;
  gap: 1.5rem 3rem;

  :global(canvas) { width: min(100%, max(22rem, 60vh)) }
  .stack { flex: 0 1 24rem }
  h2 { font: 1.75rem var(--font-heading) }
}

label { flex-basis: 100% }
