.versions {
  display: grid;
  grid-template-columns: 5.4rem minmax(0, 1fr) minmax(0, 1fr);
  gap: 0.3rem;
  padding: 2px 0;
  border-bottom: 1px solid color-mix(in srgb, var(--rule) 55%, transparent);
  font-size: 0.84rem;
  line-height: 1.3;
}

.heads { padding-bottom: 0.35rem; border-color: var(--rule) }
.heads :global(.source) { padding-inline: 0.45rem }
.whom { padding-top: 0.45rem; font-size: 0.78rem; font-weight: 600 }
.topic { align-self: center; color: var(--muted-foreground); font-size: 0.75rem }
.conflict .topic { color: var(--against); font-weight: 700 }

.version {
  display: flex;
  gap: 0.3rem;
  align-items: center;
  justify-content: space-between;
  padding: 0.2rem 0.4rem;
  border: 1px solid transparent;
  border-radius: 5px;
  font: inherit;
  text-align: start;
  white-space: normal;
}

.version :global(svg) { flex: none; width: 14px; height: 14px; color: var(--thread); opacity: 0.45 }
.conflict .version { border: 1px dashed var(--against) }
button.version:hover { border: 1px solid var(--thread) }
.version[aria-pressed="true"] { background: color-mix(in srgb, var(--thread) 11%, transparent) }
.version[aria-pressed="true"] :global(svg) { opacity: 1 }

.notes { border: 0 }
.notes > div { display: grid; gap: 0.3rem; align-content: start; max-height: 9rem; padding: 0.25rem 0.45rem; overflow-y: auto }
.notes p { font: italic 0.92rem/1.25 var(--font-heading) }

@media (max-width: 480px) {
  .versions { grid-template-columns: 4.2rem minmax(0, 1fr) minmax(0, 1fr) }
}
