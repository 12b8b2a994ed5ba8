.lock-note {
  display: flex;
  gap: 0.6rem;
  align-items: center;
  max-width: none;
  margin: 0;
  padding: 0.6rem 1.25rem;
  border: 1px solid var(--primary);
  border-radius: 16px;
  background: var(--card);
}

.lock-note > :global(svg) { flex: none }
.changed { border-color: var(--warning-mark); background: var(--warning-soft) }

@media print {
  .lock-note { margin-top: 0.75rem }
}
