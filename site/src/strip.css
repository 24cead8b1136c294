.strip, .legend { display: flex; flex-wrap: wrap; margin: 0; padding: 0; list-style: none }

.strip { gap: 0.4rem 0 }
.strip li { margin: 0; padding: 3px 2px 0; border-top: 3px solid transparent }
.strip li.sharp { border-top-color: var(--study) }

.cell {
  display: grid;
  place-items: center;
  width: 1.75rem;
  height: 1.75rem;
  border: 1.5px solid transparent;
  border-radius: 6px;
  font-size: 0.75rem;
  font-weight: 600;
  font-variant-numeric: tabular-nums;
  print-color-adjust: exact;
}

/* Casts in the past are round, so that the strip can be read without its colors. */
.use-good, .use-failed { border-radius: 50% }
.use-good { color: var(--foreground); background: light-dark(#d8d1c7, #4a443d) }
.use-failed { color: var(--destructive); border-color: currentColor }
.use-study { color: var(--background); background: var(--study) }
.use-saved { color: var(--study); background: var(--study-tint); border: 1.5px dashed currentColor }
.use-display { color: #3b2703; background: #eebb54 }
.use-free { color: var(--muted-foreground); border-color: var(--border) }
.use-lost { color: var(--muted-foreground); opacity: 0.5 }
.marked { outline: 2px solid var(--foreground); outline-offset: -1px }
.strip:has(.marked) .cell:not(.marked) { opacity: 0.45 }

.legend { gap: 0.4rem 0.75rem; color: var(--muted-foreground); font-size: 0.8rem }
.legend li { display: flex; align-items: center; gap: 0.35rem; margin: 0 }
.legend .cell { width: 0.9rem; height: 0.9rem }
.legend .cell:not(.use-good, .use-failed) { border-radius: 3px }
.bar { width: 1.1rem; border-top: 3px solid var(--study) }
