// Taking requests off the line.
part of line

// This is the one method that takes several of an order's items. They have to go together, or one
// could be given what the other frees.
pub fn Line.cancel_items(edit self, order: Int, qualities: [Quality]) {
  claim @spares_all_but(order, old self) and @has_same_casts_as(old self)
  claim @carries_on_from(old self) and @has_no_needless_wait()
  claim @has_canceled(order, qualities, old self)

  for at, quality in qualities {
    invariant @has_withdrawn(order, qualities[..at], old self)

    @withdraw(order, quality)
  }

  @fill_gaps()
}

// Takes the item off the line, and puts what was made for it in the drawer.
fn Line.withdraw(edit self, order: Int, quality: Quality) {
  claim @has_withdrawn(order, [quality], old self)

  @drawer += @made_for(order, quality)
  @requests.retain((_, request) => not request.is_for(order, quality))
  prove every cast: Cast {
    holders(@requests, @drawer, cast) == (old self).copies_of(cast)
  }
}

// Those items are canceled, and nobody has yet been offered what they had.
spec fn Line.has_withdrawn(self, order: Int, qualities: [Quality], earlier: Line) -> Bool {
  @has_canceled(order, qualities, earlier)
    and identical(@molds, earlier.molds)
    and @has_same_casts_as(earlier)
    and every id, request in @requests { earlier.requests.get(id) == request }
}

// Those items are owed nothing, and every other is owed what it was.
pub spec fn Line.has_canceled(self, order: Int, qualities: [Quality], earlier: Line) -> Bool {
  @has_no_new_requests(earlier)
    and @honors_casts_of(earlier)
    and (every id, was in earlier.requests {
      @requests.has(id) or (was.order == order and qualities.has(was.quality))
    })
    and every other: Int {
      every kind: Quality {
        @owed_to(other, kind)
          == if other == order and qualities.has(kind) { 0 } else { earlier.owed_to(other, kind) }
      }
    }
}

// Returns the casts that have been made for the item. The rest of it stays on the line.
pub fn Line.send_item(edit self, order: Int, quality: Quality) -> List<Cast> {
  claim @spares_all_but(order, old self) and @carries_on_from(old self)
  claim @has_sent(result, order, quality, old self)
  claim if (old self).has_no_needless_wait() { @has_no_needless_wait() }

  // All that was made for the item is in the parcel, and no other request is touched.
  claim every id, was in old @requests {
    if was.is_for(order, quality) and was.place is :made(cast) {
      result.has(cast)
    } else {
      @requests.get(id) == was
    }
  }

  casts = @made_for(order, quality)
  @requests.retain(
    (_, request) => not request.is_for(order, quality) or request.place is not :made(_)
  )
  prove @owed_to(order, quality) == (old self).owed_to(order, quality) - casts.size
  prove every other: Int {
    every kind: Quality {
      (other == order and kind == quality)
        or @owed_to(other, kind) == (old self).owed_to(other, kind)
    }
  }

  casts
}

// Each cast in the parcel was made for the item, which is owed that many fewer. A cast has left the
// site just if it's in the parcel.
pub spec fn Line.has_sent(
  self,
  parcel: [Cast],
  order: Int,
  quality: Quality,
  earlier: Line,
) -> Bool {
  @has_no_new_requests(earlier)
    and @honors_casts_of(earlier)
    and (every cast in parcel { earlier.has_made(cast, order, quality) })
    and (every other: Int {
      every kind: Quality {
        @owed_to(other, kind)
          == earlier.owed_to(other, kind)
            - if other == order and kind == quality { parcel.size } else { 0 }
      }
    })
    and every cast: Cast {
      @copies_of(cast) + parcel.count(it => it == cast) == earlier.copies_of(cast)
    }
}

pub fn Line.made_for(self, order: Int, quality: Quality) -> List<Cast> {
  claim result.size
    == @requests.count((_, it) => it.is_for(order, quality) and it.place is :made(_))
  claim every cast: Cast {
    result.has(cast)
      == any _, it in @requests { it.is_for(order, quality) and it.place == :made(cast) }
  }

  claim every cast: Cast {
    result.count(it => it == cast)
      == @requests.count((_, it) => it.is_for(order, quality) and it.place == :made(cast))
  }

  var casts = List<Cast>()
  for at in 0..@requests.size {
    invariant every cast: Cast {
      casts.count(it => it == cast) == @requests.entry_list()[..at]
        .count(it => it.value.is_for(order, quality) and it.value.place == :made(cast))
    }

    request = @requests.value_at(at)
    if request.is_for(order, quality) and request.place is :made(cast) { casts.push(cast) }
  }

  casts
}

pub fn Line.has_made(self, cast: Cast, order: Int, quality: Quality) -> Bool {
  any _, it in @requests {
    (it.order, it.quality, it.place) == (order, quality, :made(cast))
  }
}
