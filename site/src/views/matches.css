.asking { display: grid; grid-template: 1fr auto / minmax(0, 1fr); min-height: 100% }
.begin { padding: 0.5rem 0.75rem; border-radius: 6px; background: color-mix(in srgb, var(--gold) 15%, transparent); font-size: 0.85rem }

.other {
  display: flex;
  gap: 1rem;
  justify-content: space-between;
  width: 100%;
  padding: 0.45rem 0;
  border-top: 1px solid var(--rule);
  border-radius: 0;
  text-align: start;
  white-space: normal;
}

.other:hover span { text-decoration: underline }
.other small { flex: none }

footer {
  position: sticky;
  bottom: 0;
  display: flex;
  flex-wrap: wrap;
  gap: 0.4rem;
  padding: 0.7rem 1rem;
  border-top: 1px solid var(--rule);
  background: var(--sheet);
  box-shadow: 0 -6px 14px -8px #0003;
}

footer button { min-height: 2.5rem; padding-inline: 0.5rem }
footer button:not(.ghost) { flex: auto }
.refusal { width: 100%; max-height: 6rem; margin: 0; overflow-y: auto; color: var(--against); font-size: 0.85rem; font-weight: 600 }
kbd { border: 1px solid; background: none; box-shadow: none; color: inherit; font-size: 0.68rem; opacity: 0.6 }
