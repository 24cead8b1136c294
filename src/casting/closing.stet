// Taking requests off the line.
part of line

// What was made for the order goes in the drawer, and what it had booked is offered to others.
pub fn Line.cancel(edit self, order: Int) {
  claim @spares_all_but(order, old self) and @has_same_casts_as(old self)
  claim @carries_on_from(old self) and @has_no_needless_wait()
  claim @has_canceled(order, old self)

  @drawer += @made_for(order)
  @requests.retain((_, request) => request.order != order)
  prove every cast: Cast {
    holders(@requests, @drawer, cast) == (old self).copies_of(cast)
  }

  @fill_gaps()
}

// The order is owed nothing, and every other is owed what it was.
pub spec fn Line.has_canceled(self, order: Int, earlier: Line) -> Bool {
  @has_no_new_requests(earlier) and @honors_casts_of(earlier) and every other: Int {
    @owed_to(other) == if other == order { 0 } else { earlier.owed_to(other) }
  }
}

// Returns the casts that have been made for the order. The rest of it stays on the line.
pub fn Line.send(edit self, order: Int) -> List<Cast> {
  claim @spares_all_but(order, old self) and @carries_on_from(old self)
  claim @has_sent(result, order, old self)
  claim if (old self).has_no_needless_wait() { @has_no_needless_wait() }

  // All that was made for the order is in the parcel, and no other request is touched.
  claim every id, was in old @requests {
    if was.order == order and was.place is :made(cast) {
      result.has(cast)
    } else {
      @requests.get(id) == was
    }
  }

  casts = @made_for(order)
  @requests.retain((_, request) => request.order != order or request.place is not :made(_))
  casts
}

// Each cast in the parcel was made for the order, which is owed that many fewer. A cast has left
// the site just if it's in the parcel.
pub spec fn Line.has_sent(self, parcel: [Cast], order: Int, earlier: Line) -> Bool {
  @has_no_new_requests(earlier)
    and @honors_casts_of(earlier)
    and (every cast in parcel { earlier.has_made(cast, order) })
    and (every other: Int {
      @owed_to(other) == earlier.owed_to(other) - if other == order { parcel.size } else { 0 }
    })
    and every cast: Cast {
      @copies_of(cast) + parcel.count(it => it == cast) == earlier.copies_of(cast)
    }
}

pub fn Line.made_for(self, order: Int) -> List<Cast> {
  claim result.size == @requests.count((_, it) => it.order == order and it.place is :made(_))
  claim every cast: Cast { result.has(cast) == @has_made(cast, order) }
  claim every cast: Cast {
    result.count(it => it == cast)
      == @requests.count((_, it) => it.order == order and it.place == :made(cast))
  }

  var casts = List<Cast>()
  for at in 0..@requests.size {
    invariant every cast: Cast {
      casts.count(it => it == cast) == @requests.entry_list()[..at]
        .count(it => it.value.order == order and it.value.place == :made(cast))
    }

    request = @requests.value_at(at)
    if request.order == order and request.place is :made(cast) { casts.push(cast) }
  }

  casts
}

pub fn Line.has_made(self, cast: Cast, order: Int) -> Bool {
  any _, request in @requests { request.order == order and request.place == :made(cast) }
}
