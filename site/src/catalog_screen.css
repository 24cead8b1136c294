.hero { border: 0; padding-top: 0.5rem; max-width: 46rem }
.hero h1 { font-size: clamp(1.8rem, 4vw, 2.6rem); line-height: 1.1 }
.hero p { color: var(--muted-foreground); font-size: 1.05rem }

input[type="search"] { width: min(22rem, 100%) }

.cards {
  display: grid;
  grid-template-columns: repeat(auto-fill, minmax(min(17.5rem, 100%), 1fr));
  gap: 1.25rem;
  padding: 0;
  list-style: none;
}

.card { position: relative; display: flex; flex-direction: column; gap: 0; margin: 0; padding: 0 0 1rem; overflow: hidden }
.card:hover { border-color: var(--primary) }
.card hgroup { flex: 1; padding: 1rem 1rem 0.5rem }
.card h2 { font-family: var(--font-heading); font-size: 1.3rem }
.card a { color: inherit; text-decoration: none }

/* The whole card is the link. */
.card a::after { content: ""; position: absolute; inset: 0 }

.offer { display: grid; grid-template-columns: 4.5rem 1fr auto; align-items: center; padding: 0.25rem 1rem }
.offer .badge { justify-self: start }
