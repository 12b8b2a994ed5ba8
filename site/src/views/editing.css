footer { justify-content: end }
.remove { margin-inline-end: auto; color: var(--destructive) }

.suggested { display: grid; gap: 0.35rem }

.options { display: flex; flex-wrap: wrap; gap: 0.4rem }

.options [aria-pressed="true"] {
  border-color: var(--primary);
  background: var(--primary);
  color: var(--primary-foreground);
}

.tick { display: flex; gap: 0.75rem; align-items: center; min-height: var(--target) }
.tick input { flex: none; width: 1.5rem; height: 1.5rem }
.tick small { display: block }
