.register { position: relative; flex: 1; background: var(--background); padding: 1rem 1.25rem; overflow: auto }
