// Taking requests off the line.
part of line

// What was made for the order goes in the drawer, and what it had booked is offered to others.
pub fn Line.cancel(edit self, order: Int) {
  claim @spares_all_but(order, old self) and @has_same_casts_as(old self)
  claim @carries_on_from(old self) and @has_no_needless_wait()

  @drawer += @made_for(order)
  @requests.retain((_, request) => request.order != order)
  prove every cast: Cast {
    holders(@requests, @drawer, cast) == (old self).copies_of(cast)
  }

  @fill_gaps()
}

// Returns the casts that have been made for the order. The rest of it stays on the line.
pub fn Line.send(edit self, order: Int) -> List<Cast> {
  claim @spares_all_but(order, old self) and @carries_on_from(old self)

  claim if (old self).has_no_needless_wait() { @has_no_needless_wait() }

  // The parcel has just the casts that were made for the order, and no other request is touched.
  claim every cast in result { (old self).has_made(cast, order) }
  claim every id, was in old @requests {
    if was.order == order and was.place is :made(cast) {
      result.has(cast)
    } else {
      @requests.get(id) == was
    }
  }

  // A cast leaves the site just if it's in the parcel.
  claim every cast: Cast {
    @copies_of(cast) + result.count(it => it == cast) == (old self).copies_of(cast)
  }

  casts = @made_for(order)
  @requests.retain((_, request) => request.order != order or request.place is not :made(_))
  casts
}

pub fn Line.made_for(self, order: Int) -> List<Cast> {
  claim every cast: Cast { result.has(cast) == @has_made(cast, order) }
  claim every cast: Cast {
    result.count(it => it == cast)
      == @requests.count((_, it) => it.order == order and it.place == :made(cast))
  }

  var casts = List<Cast>()
  for at in 0..@requests.size {
    invariant every cast: Cast {
      casts.count(it => it == cast) == @requests.entry_list()[..at]
        .count(it => it.value.order == order and it.value.place == :made(cast))
    }

    request = @requests.value_at(at)
    if request.order == order and request.place is :made(cast) { casts.push(cast) }
  }

  casts
}

pub fn Line.has_made(self, cast: Cast, order: Int) -> Bool {
  any _, request in @requests { request.order == order and request.place == :made(cast) }
}
