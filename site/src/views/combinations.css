.combinations li { align-items: center; padding-block: 0.2rem }

/* The height leaves room for the open list, which would otherwise cover Save. */
.picker { display: grid; gap: 0.35rem; align-content: start; min-height: min(24rem, 50vh) }
.picker :global(.chip) { height: auto }
.picker :global(.chip-remove) { min-width: var(--target); min-height: var(--target) }
