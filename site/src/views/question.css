header { display: grid; gap: 0.4rem }
.route { display: flex; flex-wrap: wrap; gap: 0.25rem 0.6rem; align-items: center; font-size: 0.82rem }
.clues { columns: 11rem; column-gap: 1rem; padding: 0; font-size: 0.82rem; line-height: 1.3; list-style: none }
.clues li { display: grid; grid-template-columns: 1.7rem 1fr; margin: 0; padding-bottom: 0.3rem; break-inside: avoid }
.clues b { color: var(--both); white-space: nowrap }
.clues .against, .clues .against b { color: var(--against) }
.namesakes { display: flex; flex-wrap: wrap; gap: 0.3rem }
.namesakes button { font-size: 0.78rem }
h2 span { color: var(--thread) }
.hint { font-size: 0.78rem }
