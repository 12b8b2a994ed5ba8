.unplaced { gap: 0.4rem; border-color: var(--warning-mark); background: var(--warning-soft) }
.unplaced h2 { color: var(--warning) }

.figures { display: grid; grid-template-columns: 1fr 1fr; gap: 0.6rem 1rem; margin: 0 }
dt { color: var(--muted-foreground); font-size: 0.875rem }
dd { margin: 0; font-size: 1.5rem; font-weight: 700; line-height: 1.2 }

.title { display: flex; gap: 0.5rem; align-items: start; justify-content: space-between }
.title .badge { flex: none }
.chips { display: flex; flex-wrap: wrap; gap: 0.25rem; margin-top: 0.3rem }
