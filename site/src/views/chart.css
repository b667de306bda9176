.frame { position: relative; flex: 1; min-height: 0 }
svg { position: absolute; width: 100%; height: 100%; outline-offset: -3px; cursor: grab; touch-action: none; user-select: none }
svg :global(.person) { cursor: pointer }
.caption { margin: 0; padding: 0.5rem 1.25rem; color: var(--muted-foreground); font-size: 0.78rem }

.thread { pointer-events: none }
.thread path { fill: none; stroke: var(--gold); stroke-width: 3 }
.thread circle { fill: var(--gold) }
.thread text { fill: var(--sheet); font-size: 15px; font-weight: 700; text-anchor: middle }

@media (prefers-reduced-motion: no-preference) {
  .following { transition: translate 0.7s ease-in-out, scale 0.7s ease-in-out }
  .thread { animation: arrive 0.3s 0.5s backwards }
}

@keyframes arrive { from { opacity: 0 } }

@media (max-width: 860px) {
  .caption { padding: 0 0.75rem; font-size: 0.7rem }
}
