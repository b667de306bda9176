form { display: grid; gap: 1rem; max-width: none }
.slots { display: grid; grid-template-columns: repeat(auto-fit, minmax(min(100%, 18rem), 1fr)); gap: 1rem }

.slot {
  display: grid;
  gap: 0.6rem;
  align-content: start;
  justify-items: start;
  padding: 1.1rem 1.25rem;
  border: 1.5px dashed color-mix(in srgb, var(--thread) 55%, transparent);
  border-radius: 12px;
  overflow-wrap: anywhere;
}

.slot.dropping { background: color-mix(in srgb, var(--thread) 12%, transparent) }
h3 { display: flex; gap: 0.5rem; align-items: center; margin: 0; font-size: 1.15rem }
p { margin: 0 }
