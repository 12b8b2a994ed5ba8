.pin { flex: none; color: var(--muted-foreground) }
.pin[aria-pressed="true"] { background: var(--primary); color: var(--primary-foreground) }

.choices { display: grid; grid-template-columns: repeat(auto-fit, minmax(11rem, 1fr)); gap: 0.5rem }

.choice {
  flex-direction: column;
  gap: 0.3rem;
  align-items: start;
  justify-content: start;
  height: auto;
  padding: 0.65rem;
  border: 1px solid var(--input);
  background: var(--card);
  font-weight: 400;
  text-align: start;
  white-space: normal;
}

.choice:hover:enabled { background: var(--selected) }
.choice[aria-current="true"] { border-color: var(--ring); box-shadow: 0 0 0 1px var(--ring) }

/* The reason has to stay readable. */
.choice:disabled {
  border-color: transparent;
  background: var(--muted);
  color: var(--muted-foreground);
  opacity: 1;
}

.choice:disabled :global(.input-chip) { filter: grayscale(1) }
