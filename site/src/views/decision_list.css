ul { padding: 0; outline: 0; list-style: none }

.decision {
  display: grid;
  grid-template-columns: 4rem 1fr auto;
  gap: 0.6rem;
  place-items: center start;
  margin: 0;
  padding: 0.55rem 0;
  border-top: 1px solid var(--rule);
}

.decision p { color: var(--thread); font-size: 0.88rem }
