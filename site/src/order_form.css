.offer-text { display: grid; flex: 1; gap: 0.25rem; font-weight: normal }
.total b { font-size: 1.2rem }
