.dispute { padding: 0.75rem; border: 1px solid var(--rule); border-radius: 8px }
h3 { font-size: 1.15rem }
.link { font: inherit }
.onward { position: sticky; bottom: 0.75rem; min-height: 2.5rem }
