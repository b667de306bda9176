.bar { display: flex; flex-wrap: wrap; gap: 0.25rem 0.5rem; align-items: center; justify-content: space-between }
.in-use { min-height: 3.25rem; padding: 0.35rem 1.25rem; border-bottom: 1px solid var(--rule); background: var(--paper) }
p { margin: 0; color: var(--both); font-size: 0.85rem; font-weight: 600 }
button { padding-inline: 0.5rem; border: 1px solid var(--both); background: var(--sheet); color: var(--both); font-size: 0.85rem }
button:hover { background: var(--secondary) }
