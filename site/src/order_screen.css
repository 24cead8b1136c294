.holdups ul { margin: 0.25rem 0 0 }
.item h2 { margin: 0; font-size: 1.1rem; overflow-wrap: anywhere }

.facts { display: grid; align-items: baseline; grid-template-columns: auto 1fr; gap: 0.6rem 1.25rem; margin: 0 }
.facts > * { margin: 0 }
.facts dt { color: var(--muted-foreground); font-weight: normal }

.history { margin: 0; padding: 0; list-style: none }
.history li { position: relative; display: grid; margin: 0 0 0 0.3rem; padding: 0 0 1rem 1.1rem; border-left: 2px solid var(--border) }
.history li:last-child { border-color: transparent }
.history li::before { content: ""; position: absolute; top: 0.3rem; left: -6px; width: 10px; height: 10px; border-radius: 50%; background: var(--muted-foreground) }
.history li.setback::before { background: var(--destructive) }
