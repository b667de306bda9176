.register { position: relative; padding: 1rem 1.25rem; overflow: auto }
