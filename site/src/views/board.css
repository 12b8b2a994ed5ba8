.board { display: grid; grid-template-columns: 13.5rem minmax(4rem, 1fr) minmax(0, 28rem) }
.board ul { display: grid; grid-template-columns: minmax(0, 1fr); grid-auto-rows: 1fr }

.board li {
  position: relative;
  display: flex;
  gap: 0.5rem;
  align-items: center;
  margin: 2px 0;
  padding: 2px 2px 2px 0.9rem;
  border: 1px solid var(--border);
  border-radius: 12px;
  line-height: 1.25;
  overflow-wrap: anywhere;
}

small { display: block; color: var(--muted-foreground); font-size: 0.8125rem }
.what { flex: 1 0 35% }
.choose { flex: 0 1 auto; gap: 0.15rem; padding-inline: 0.3rem; white-space: normal }

/* In a locked game it still names the input. */
.choose:disabled { opacity: 1 }

.board .inputs li {
  align-self: center;
  padding: 0.5rem;
  border-color: color-mix(in srgb, var(--tone) 35%, var(--card));
  background: color-mix(in srgb, var(--tone) 7%, var(--card));
}

/* A long press hangs under its switch. */
.board .inputs .long { margin-left: 1.25rem; border-style: dashed; color: var(--tone); font-size: 0.875rem }
.long::before { content: "↳" / ""; position: absolute; left: -1.1rem; font-size: 1rem }
.board:has(.long) { grid-template-columns: 14rem minmax(4rem, 1fr) minmax(0, 31rem) }

.emblem {
  display: grid;
  flex: none;
  place-items: center;
  width: 2.4rem;
  height: 2.4rem;
  border-radius: 50%;
  background: var(--tone);
  color: var(--card);
  font-size: 1.2rem;
}

/* The socket that a wire plugs into. */
.board li::after {
  content: "";
  position: absolute;
  z-index: 1;
  top: calc(50% - 6px);
  box-sizing: border-box;
  width: 12px;
  height: 12px;
  border: 3px solid var(--tone);
  border-radius: 50%;
  background: var(--card);
}

.inputs li::after { right: -7px }
.jobs li::after { left: -7px }
.board .from-nothing { --tone: var(--warning-mark); border: 1px dashed var(--tone) }

.wires { position: relative }
svg { position: absolute; width: 100%; height: 100% }

path {
  fill: none;
  stroke: var(--tone);
  stroke-width: 3.5;
  stroke-linecap: round;
  vector-effect: non-scaling-stroke;
}

.layered { stroke-dasharray: 1 8 }
path.dimmed { opacity: 0.08 }
li.dimmed { opacity: 0.4 }

@media (prefers-reduced-motion: no-preference) {
  path { transition: d 0.35s, opacity 0.2s }
}

/* Each action names its input, so a narrow screen loses nothing with the wires. */
@media (max-width: 46rem) {
  .board { display: block }
  .board .inputs, .wires, .legend, .board li::after, .choose > :global(svg) { display: none }
  .board li { gap: 0; padding-inline-start: 0.6rem }
  .board ul { grid-auto-rows: auto }
}
