.sample { padding: 0.4rem 0.4rem 0.4rem 1.25rem; border-radius: 16px; background: color-mix(in srgb, var(--primary) 13%, var(--card)) }
.sample p { flex: 1 1 20rem; max-width: none; margin: 0 }
.unread, .unread ul { display: grid; gap: 0.6rem }
.unread p { max-width: none; margin: 0 }

@media print {
  .unread { display: none }
}
