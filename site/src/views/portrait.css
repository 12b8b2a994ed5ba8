svg { flex: none; width: min(18rem, 36%); mask-image: linear-gradient(#000 88%, transparent) }
path { stroke-linecap: round; stroke-linejoin: round }

.skin { fill: #a9cfc9 }
.hair { fill: #2c615c }
.shirt { fill: #3c7f78 }
.gear { fill: #39514f }
.feature { fill: none; stroke: #2c615c; stroke-width: 3 }
.mount { fill: none; stroke: #39514f; stroke-width: 8 }

.part { fill: var(--ink); stroke: var(--tone); stroke-width: 2.5 }
.part.on { fill: var(--tone) }
.arrows { fill: none }
.on .arrows { stroke: var(--ink) }
.breath { fill: none; stroke: var(--tone); stroke-width: 3.5; opacity: 0.3 }
.on { opacity: 1; filter: drop-shadow(0 0 7px var(--tone)) }

@media (max-width: 32rem) {
  svg { display: none }
}
