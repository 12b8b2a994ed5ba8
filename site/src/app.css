.masthead, nav, main, footer {
  padding-inline: max(var(--gutter), (100% - var(--page-width)) / 2);
}

.masthead {
  display: flex;
  gap: 0.75rem;
  align-items: center;
  padding-block: 0.75rem;
  background: #0e2b2a;
  color: #fff;
}

hgroup { flex: 1; gap: 0 }
h1 { color: inherit; font-size: clamp(1rem, 3vw, 1.3rem) }
hgroup p { margin: 0; color: #b4d3cf; font-size: 0.9rem }

.logo {
  display: grid;
  flex: none;
  place-items: center;
  width: var(--target);
  height: var(--target);
  border-radius: 12px;
  background: #7fe0cf;
  color: #0e2b2a;
  font-size: 1.4rem;
}

.masthead button { border-color: #5b8a85; background: transparent; color: inherit }
.masthead button:hover:enabled { background: #1d4744 }
.masthead button:focus-visible { outline-color: #7fe0cf }

/* The steps stay in reach, since scrolling is hard work with a mouth joystick. */
nav { position: sticky; z-index: 20; top: 0; border-bottom: 1px solid var(--border); background: var(--card) }
nav :global([role="tablist"]) { gap: 0; border: 0; box-shadow: none }
nav :global([role="tab"]) { min-height: 3.25rem; padding-inline: 1.25rem; font-weight: 600 }

@media (max-width: 46rem) {
  nav { padding-inline: 0 }
  nav :global([role="tab"]) { flex: 1; flex-direction: column; gap: 0.2rem; padding-inline: 0; font-size: 0.72rem }
  nav :global(svg) { font-size: 1.1rem }
}

main { padding-block: 1rem }
footer { padding-block: 0 2rem }
.screen { margin: 0; padding: 0 }

@media print {
  .masthead, nav { display: none }
  main { padding: 0 }
}
