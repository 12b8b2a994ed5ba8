.pairs :global(th), .pairs :global(th *) { white-space: normal }
.pairs :global(:is(th, td):not(:first-child)) { padding-inline: 0.25rem; text-align: center }

button { border: 1px solid var(--input); background: var(--card); box-shadow: none }
button[aria-pressed="true"] { border-color: var(--primary); background: var(--primary); color: var(--primary-foreground) }
