.choices { display: grid; gap: 0.5rem }

.choice {
  display: flex;
  gap: 0.75rem;
  padding: 0.75rem;
  border: 1px solid var(--border);
  border-radius: var(--radius);
  cursor: pointer;
}

.choice:has(:checked) { border-color: var(--primary); box-shadow: 0 0 0 1px var(--primary) }
.offer-text { display: grid; flex: 1; gap: 0.25rem; font-weight: normal }
.total b { font-size: 1.2rem }
