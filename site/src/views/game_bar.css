select { width: auto; max-width: 100%; font-size: 1.15rem; font-weight: 700 }
.end { --gap: 0.25rem }
