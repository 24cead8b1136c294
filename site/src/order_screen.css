.facts { display: grid; grid-template-columns: auto 1fr; gap: 0.6rem 1.25rem; margin: 0 }
.facts > * { margin: 0 }
.facts dt { color: var(--muted-foreground); font-weight: normal }
