// Taking an order off the line.
part of line

// What was made for the order goes in the drawer, and what it had booked is offered to others.
pub fn Line.cancel(edit self, order: Int) {
  claim @spares_all_but(order, old self)

  for _, request in @requests {
    if request.order == order and request.place is :made(cast) { @drawer.push(cast) }
  }

  @remove(order)
  @fill_gaps()
}

// Returns the order's casts, or none if any of them isn't made yet.
pub fn Line.send(edit self, order: Int) -> List<Cast>? {
  claim @spares_all_but(order, old self)

  var casts = List<Cast>()
  for place in @places_of(order) {
    :made(cast) = place else return none
    casts.push(cast)
  }

  @remove(order)
  casts
}

fn Line.remove(edit self, order: Int) { @requests.retain((_, request) => request.order != order) }
