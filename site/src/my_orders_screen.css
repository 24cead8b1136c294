/* On a phone, an order's name has a line to itself, and how it stands goes below. */
@media (width < 40rem) {
  li { flex-wrap: wrap }
  li > div { flex: 1 0 100% }
  .tally { margin-inline-end: auto }
}
