header { display: flex; gap: 1rem; align-items: center; justify-content: space-between }
header button { flex: none }
ul { padding: 0; list-style: none }
ul:not(:has(li))::after { color: var(--muted-foreground); content: "Nothing is recorded." }

li {
  display: grid;
  grid-template-columns: 5.4rem 1fr fit-content(8rem);
  gap: 0.6rem;
  align-items: center;
  margin: 0;
  padding: 0.3rem 0;
  border-top: 1px solid color-mix(in srgb, var(--rule) 70%, transparent);
  font-size: 0.9rem;
  line-height: 1.3;
}

small { color: var(--muted-foreground); font-size: 0.75rem }
.aside { padding-top: 0; border: 0; color: var(--muted-foreground); font-style: italic }
.aside small { text-align: end }
.link { font: inherit; text-align: start; white-space: normal }
.aside .link { color: inherit }
