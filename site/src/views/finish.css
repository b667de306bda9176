.finish { gap: 1.25rem; padding: 3rem 2rem 2rem; text-align: center }
.finish h2 { font-size: 1.9rem }
button { justify-self: center; min-height: 2.5rem }
.cloth { width: 39px; height: 39px; margin: 36px auto 44px; background: var(--cloth); rotate: 45deg; scale: 2 }
.shares { display: grid; grid-template-columns: repeat(3, 1fr); gap: 0.5rem; padding: 0; list-style: none }
.shares li { display: grid; justify-items: center; margin: 0; padding: 0.75rem 0.25rem; border: 1px solid var(--rule); border-radius: 8px }
.shares strong { font: 600 1.9rem var(--font-heading) }
