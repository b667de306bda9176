.line { fill: none; stroke: var(--thread); stroke-opacity: 0.6; stroke-width: 1.5 }
.line.lit { stroke-opacity: 1; stroke-width: 2.25 }
.tie-marriage { stroke-width: 2.25 }
.tie-question { stroke-dasharray: 1 6; stroke-linecap: round; stroke-width: 2.25 }

.person.under { visibility: hidden }
.halo { fill: var(--gold); opacity: 0 }
.lit > .halo { opacity: 0.6 }
.face { fill: var(--sheet); stroke: var(--thread); stroke-opacity: 0.6 }
.person:hover > .face { stroke-opacity: 1; stroke-width: 2 }
[data-credit="both"] > .face { fill: color-mix(in srgb, #3fae72 16%, var(--sheet)); stroke-opacity: 1; stroke-width: 1.5 }
.warp { stroke: var(--first); stroke-dasharray: 5 4.5; stroke-width: 13 }
.weft { stroke: var(--second); stroke-opacity: 0.7; stroke-width: 3.5 }

text { fill: var(--foreground); text-anchor: middle }
.given { font: 600 17px var(--font-heading) }
.surname { font: 14px var(--font-heading) }
.years { fill: var(--muted-foreground); font-size: 11.5px }

@media (prefers-reduced-motion: no-preference) {
  .person { transition: translate 0.7s ease-in-out, visibility 0.7s }
  .halo { transition: opacity 0.3s }

  /* A line that has moved is a new element, which waits for its cards to arrive. */
  .line { animation: appear 0.3s 0.55s backwards }
}

@keyframes appear { from { opacity: 0 } }
