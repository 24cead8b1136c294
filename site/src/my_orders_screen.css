/* On a phone, an order's name has a line to itself, and how it stands goes below. */
@media (width < 40rem) {
  li { flex-wrap: wrap; justify-content: space-between }
  li > div { flex: 1 0 100% }
}
