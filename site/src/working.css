details { margin-top: 1.25rem }

.working {
  display: grid;
  grid-template-columns: repeat(auto-fit, minmax(min(100%, 22rem), 1fr));
  gap: 1.5rem 3rem;
  padding-block: 0.5rem;
}

strong { color: var(--gold) }

.crossing-list { max-height: 19rem; overflow: auto }
