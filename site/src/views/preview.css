svg { width: 100%; max-height: 28rem; pointer-events: none }

@media (prefers-reduced-motion: no-preference) {
  g { transition: translate 0.7s ease-in-out }
}
