@import "stet/look";

/* Red earth. The build works out the page's other colors from this one. */
@palette { color: #a2461e; gray: warm }

:root {
  --font-heading: "Iowan Old Style", "Palatino Linotype", Palatino, Charter, Georgia, serif;
  --sediment: light-dark(#e6d2b5, #3d2f24);

  /* Study is always teal and display is always ochre. */
  --study: light-dark(#0f6468, #6fd0d0);
  --study-tint: light-dark(#d9efee, #143a3c);
  --display: light-dark(#7c5206, #f0c268);
  --display-tint: light-dark(#fae7bd, #46340f);
}

.badge.study { color: var(--study); background: var(--study-tint) }
.badge.display { color: var(--display); background: var(--display-tint) }
.badge.urgent { flex: none; color: var(--background); background: var(--foreground) }

.brand { font-family: var(--font-heading); font-size: 1.1rem }
.account { display: flex; align-items: center; gap: 0.5rem; color: inherit; text-decoration: none }
.doorway .brand {
  display: flex;
  justify-content: center;
  align-items: center;
  gap: 0.5rem;
  margin-top: 6vh;
  color: var(--primary-text);
  font-size: 1.4rem;
  text-decoration: none;
}

.two-columns { display: grid; gap: 2rem; align-items: start }
.two-columns > * { min-width: 0 }
@media (width > 56rem) { .two-columns { grid-template-columns: 3fr 2fr } }

.field-row { display: grid; grid-template-columns: repeat(auto-fit, minmax(10rem, 1fr)); gap: 1rem }

.choices { display: grid; gap: 0.5rem }

.choice {
  display: flex;
  gap: 0.75rem;
  padding: 0.75rem;
  border: 1px solid var(--border);
  border-radius: var(--radius);
  cursor: pointer;
}

.choice:has(:checked) { border-color: var(--primary); box-shadow: 0 0 0 1px var(--primary) }
.choice > span { display: grid; font-weight: normal }

.panel { display: grid; gap: 0.5rem }
.panel > * { margin: 0 }
form .alert { margin: 0 }
.grow { flex: 1 }
.plate { border-radius: var(--radius); overflow: hidden }
.thumbnail { flex: none; width: 5rem }
.stage, .urgent { font-family: var(--font-sans); letter-spacing: normal; vertical-align: middle }
.prose { white-space: pre-line; overflow-wrap: anywhere }

/* One long word from a customer would otherwise push the other columns out of sight. */
td.wrap { overflow-wrap: anywhere }

.short-form { max-width: 28rem }

.sign-in { width: 100%; max-width: 24rem; margin-inline: auto }
.signed-out { visibility: hidden }
.sign-in-again { width: 26rem; border: 0; background: none; box-shadow: none }
.sign-in-again[open] { display: grid; gap: 1rem }
.sign-in-again > .row { order: -1 }
.sign-in-again::backdrop { background: var(--background) }
fieldset[name=code] { display: contents }

/* A packing slip is printed alone. A long order's page would otherwise follow it on more sheets. */
@media print {
  header:has(.packing) ~ *, header:has(.packing) > :is(h1, button) { display: none }
}
