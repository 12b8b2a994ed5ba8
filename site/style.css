@import "stet/look";

@palette { color: #0d6b63; gray: warm }

/* The pointer may be a mouth joystick, so no control is smaller than --target. */
:root {
  --font-size: 16px;
  --radius: 10px;
  --target: 2.75rem;
  --page: light-dark(#f6f3ec, #151413);
  --page-width: 82rem;
  --gutter: clamp(0.75rem, 2.5vw, 2rem);
}

body { background: var(--page); overflow-wrap: anywhere }
th { overflow-wrap: normal }
button, select, input:not([type="checkbox"], [type="radio"]) { min-height: var(--target) }
button { min-width: var(--target) }
[role="option"] { min-height: var(--target) }
h2 { font-size: 1.15rem }
h3 { font-size: 1rem }
hgroup p { max-width: 46rem }

/* Each source has a color, which is always shown with its icon or its name. */
.from-joystick { --tone: light-dark(#6941c6, #b9a2ff) }
.from-sip { --tone: light-dark(#0b64b8, #79bcff) }
.from-puff { --tone: light-dark(#b4430c, #ffa46b) }
.from-head { --tone: light-dark(#177245, #6fd69d) }
.from-other { --tone: light-dark(#b0266f, #ff93c8) }

.panel {
  display: flex;
  flex-direction: column;
  gap: 0.9rem;
  min-width: 0;
  padding: clamp(0.75rem, 2vw, 1.25rem);
  border: 1px solid var(--border);
  border-radius: 16px;
  background: var(--card);
}

.panel > header {
  display: flex;
  flex-wrap: wrap;
  gap: 0.75rem;
  align-items: center;
  justify-content: space-between;
}

.panel h2 { margin: 0 }
.panel tr { --row-background: var(--card) }
.panel th { background: var(--card) }
.panel > header > hgroup { flex: 1 1 14rem }

.with-aside { display: grid; grid-template-columns: minmax(0, 1fr); gap: 1rem; align-items: start }

@media (min-width: 70rem) {
  .with-aside { grid-template-columns: minmax(0, 1fr) var(--aside-width, 21rem) }
}

.bare { margin: 0; padding: 0; list-style: none }
.bare > li { margin: 0 }
.segmented { flex-wrap: wrap; height: auto }
.segmented > * { flex: 0 1 auto }

@media print {
  :root { color-scheme: light }
  body { background: none }
  .screen-only { display: none }
}
