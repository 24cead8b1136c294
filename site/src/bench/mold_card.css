.queue li { flex-wrap: nowrap; justify-content: start; min-height: 0; padding-block: 0.5rem }
.casts { flex: none; width: 5.5rem; text-align: start }
