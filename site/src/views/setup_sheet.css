.paper { gap: 1.5rem; padding: clamp(0.75rem, 3vw, 2.25rem) }
h2 { font-size: 1.6rem }

.mode { display: grid; grid-template-columns: minmax(0, 1fr); gap: 0.5rem 2.5rem; align-items: start; break-inside: avoid }

h3 { grid-column: 1 / -1; margin: 0; padding-top: 0.75rem; border-top: 3px solid var(--primary); font-size: 1.25rem }
h4 { margin: 0.5rem 0 0.25rem; font-size: 0.95rem }
.notes ul { margin-bottom: 1rem }
.notes li { margin-block: 0.3rem; font-size: 0.95rem }
.settings :global(table) { table-layout: fixed }
.settings :global(td) { white-space: normal }

/* A column under 7rem would break its words. So a table of many layers has its notes below it, and
   scrolls on a phone. */
.layers-3 :global(table) { min-width: 28rem }
.layers-4 :global(table) { min-width: 35rem }

@media print, (min-width: 56rem) {
  .mode:not(.layers-3, .layers-4) { grid-template-columns: minmax(0, 3fr) minmax(0, 2fr) }
}

@media print {
  .paper { display: block; padding: 0; border: 0 }
  .mode { column-gap: 1.25rem; margin-top: 1.25rem }
  .notes li, .settings :global(td) { font-size: 0.8rem }
}
