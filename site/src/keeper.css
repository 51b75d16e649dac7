.keeper { display: grid; gap: 0.375rem }
a { display: inline-flex; align-items: center; gap: 0.25rem }

/* It has the depth dial's color. */
.clue {
  display: flex;
  align-items: center;
  gap: 0.625rem;
  margin: 0;
  padding: 0.5rem 0.75rem;
  border-radius: 0.625rem;
  background: color-mix(in srgb, currentColor 14%, transparent);
  color: #74c0ff;
  font-weight: 600;
}
