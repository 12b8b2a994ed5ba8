select { width: auto; max-width: 100%; font-size: 1.15rem; font-weight: 700 }
.end { --gap: 0.25rem }

@media (max-width: 46rem) {
  .segmented { order: 1; max-width: 100% }
  .segmented button { max-width: 100%; height: auto; white-space: normal; overflow-wrap: anywhere }
}
