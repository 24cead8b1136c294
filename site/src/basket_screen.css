.basket a { overflow-wrap: anywhere }
.basket select { flex: none; width: 4.5rem }
.price { min-width: 5rem }
.two-columns[hidden] { display: none }

/* On a phone, an item's name has a line to itself, and its controls go below. */
@media (width < 40rem) {
  li { flex-wrap: wrap; justify-content: space-between }
  li > div { flex: 1 0 100% }
}
