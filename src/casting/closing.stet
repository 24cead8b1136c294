// Taking requests off the line.
part of line

// What was made for the order goes in the drawer, and what it had booked is offered to others.
pub fn Line.cancel(edit self, order: Int) {
  claim @spares_all_but(order, old self)

  for _, request in @requests {
    if request.order == order and request.place is :made(cast) { @drawer.push(cast) }
  }

  @requests.retain((_, request) => request.order != order)
  @fill_gaps()
}

// Returns the casts that have been made for the order. The rest of it stays on the line.
pub fn Line.send(edit self, order: Int) -> List<Cast> {
  claim @spares_all_but(order, old self)

  casts = @made_for(order)
  @requests.retain((_, request) => request.order != order or request.place is not :made(_))
  casts
}

pub fn Line.made_for(self, order: Int) -> List<Cast> {
  @places_of(order).filter_map(place => if place is :made(cast) { cast } else { none })
}
