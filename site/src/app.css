.masthead, main { padding-inline: max(var(--gutter), (100% - var(--page-width)) / 2) }

.masthead {
  display: flex;
  gap: 0.75rem;
  align-items: center;
  padding-block: 0.75rem;
  background: #0e2b2a;
  color: #fff;
}

hgroup { flex: 1; gap: 0 }
h1 { color: inherit; font-size: clamp(1rem, 3vw, 1.3rem) }
hgroup p { margin: 0; color: #b4d3cf; font-size: 0.9rem }

.logo {
  display: grid;
  flex: none;
  place-items: center;
  width: var(--target);
  height: var(--target);
  border-radius: 12px;
  background: #7fe0cf;
  color: #0e2b2a;
  font-size: 1.4rem;
}

.masthead button { border-color: #5b8a85; background: transparent; color: inherit }
.masthead button:hover:enabled { background: #1d4744 }
.masthead button:focus-visible { outline-color: #7fe0cf }

main { padding-block: 1rem 5rem }
