li { display: flex; gap: 0.5rem; align-items: center; justify-content: space-between; padding-block: 0.35rem }
li + li { border-top: 1px solid var(--border) }
li div { display: flex; flex: 1; flex-wrap: wrap; gap: 0.25rem; justify-content: end }
li button { padding-inline: 0.65rem }
