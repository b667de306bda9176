.workspace { display: grid; grid-template: auto minmax(0, 1fr) / minmax(0, 1fr); height: 100dvh }

header {
  display: flex;
  flex-wrap: wrap;
  gap: 0.25rem 2rem;
  align-items: center;
  padding: 0.6rem 1.25rem;
  border-bottom: 1px solid var(--rule);
  background: var(--sheet);
}

h1 { margin: 0; font-size: 1.3rem }
.tally { display: flex; flex-wrap: wrap; gap: 0 1.25rem; margin: 0; padding: 0; font-size: 0.85rem; list-style: none }
.tally li { display: flex; gap: 0.4rem; align-items: center; margin: 0 }
.unsaved { order: 2; width: 100%; max-width: none; margin: 0 }
.tools { display: flex; gap: 0.25rem; margin-inline-start: auto }

main { display: grid; grid-template: minmax(0, 1fr) / minmax(0, 1fr) clamp(25rem, 34vw, 32rem) }
.stage { display: flex; flex-direction: column }
.tabs { flex: none; padding-inline: 1.25rem }
.shown { display: flex; flex: 1; flex-direction: column; min-height: 0; margin: 0; padding: 0; outline-offset: -3px }

@media (max-width: 860px) {
  .workspace { min-height: 40rem }
  main { grid-template: minmax(0, 1fr) minmax(0, 2fr) / minmax(0, 1fr) }
  main:has(:global(.register)) { grid-template-rows: minmax(0, 3fr) minmax(0, 2fr) }
  header { gap: 0.25rem; padding-inline: 0.75rem }
  h1 { font-size: 1.05rem }
  .tally { order: 1; gap: 0 0.75rem; width: 100%; font-size: 0.72rem }
}
