.tag { display: inline-flex; align-items: baseline; gap: 0.5rem; min-width: 0; overflow-wrap: anywhere }
.badge { flex: none; justify-content: center; width: 3.9rem }
