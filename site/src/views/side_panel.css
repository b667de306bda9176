aside { display: flex; flex-direction: column; border-inline-start: 1px solid var(--rule); background: var(--sheet) }
.tabs { flex: none; padding-inline: 1.25rem }
#scroller { position: relative; flex: 1; min-height: 0; overflow-y: auto; scroll-padding-bottom: 7rem }
.panel { display: grid; grid-template: auto 1fr / minmax(0, 1fr); min-height: 100%; margin: 0; padding: 0; outline-offset: -3px }

@media (max-width: 860px) {
  aside { border: 0; border-top: 1px solid var(--rule) }
}
