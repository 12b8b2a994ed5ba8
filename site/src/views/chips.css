.input-chip {
  display: inline-flex;
  gap: 0.35em;
  align-items: center;
  padding: 0.15em 0.65em 0.15em 0.5em;
  border-radius: 1em;
  background: color-mix(in srgb, var(--tone) 11%, var(--card));
  color: var(--tone);
  font-size: 0.875rem;
  font-weight: 600;
}
