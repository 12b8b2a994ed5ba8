button { justify-content: start; width: 100%; height: auto; text-align: start; white-space: normal }
.drills [aria-current="true"] { background: var(--selected); font-weight: 600 }
.passed :global(svg) { color: var(--success) }
.too-hard { gap: 0.4rem }
.too-hard button { padding-block: 0.4rem; font-size: 0.875rem }
