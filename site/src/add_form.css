.offer-text { display: grid; flex: 1; gap: 0.25rem; font-weight: normal }
