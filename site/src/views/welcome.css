main { display: grid; gap: 1.75rem; max-width: 72rem; margin: 0 auto; padding: 2rem 1.25rem 4rem }
header { display: grid; grid-template-columns: minmax(0, 5fr) minmax(0, 7fr); gap: 1rem 2rem; align-items: center }
h1 { margin: 0.5rem 0 1rem; font-size: clamp(2.4rem, 5vw, 3.8rem); line-height: 1.02 }
h2 { display: flex; flex-wrap: wrap; gap: 0 0.6rem; align-items: baseline; margin: 0 0 0.75rem; font-size: 1.4rem }
h2 small { color: var(--muted-foreground); font: 400 0.85rem var(--font-sans) }
.lead { margin: 0; color: var(--muted-foreground); font-size: 1.05rem; line-height: 1.55 }
.examples { display: grid; grid-template-columns: repeat(auto-fit, minmax(min(100%, 18rem), 1fr)); gap: 1rem }

.example {
  display: grid;
  grid-template-columns: auto 1fr auto;
  gap: 1.1rem;
  align-items: center;
  padding: 1.1rem 1.25rem;
  border: 1px solid var(--rule);
  border-radius: 12px;
  background: var(--sheet);
  color: var(--muted-foreground);
  text-align: start;
  white-space: normal;
  transition: box-shadow 0.2s, border-color 0.2s;
}

.example:hover { border-color: var(--both); box-shadow: 0 6px 20px #0002 }
.example strong { display: block; margin-bottom: 0.2rem; color: var(--foreground); font: 600 1.25rem var(--font-heading) }
.cloth { width: 27px; height: 27px; margin: 14px; border-radius: 3px; background: var(--cloth); scale: 2 }

@media (max-width: 800px) {
  header { grid-template-columns: minmax(0, 1fr) }
}
