// What every change to a line has to keep. `State.rules` holds each mutation to the public ones.
part of line

// A cast that was accepted on a mold stays there until it's made or its order is closed, unless
// that mold has worn.
pub fn Line.keeps_promises_of(self, earlier: Line) -> Bool {
  every id, request in earlier.requests {
    match (request.place, @requests.get(id)?.place) {
      (:booked(mold), some(:waiting)) => @has_worn_since(earlier, mold)
      (:booked(mold), some(:booked(now))) => now == mold or @has_worn_since(earlier, mold)
      else => true
    }
  }
}

fn Line.has_worn_since(self, earlier: Line, mold: Size) -> Bool {
  @molds.get(mold) is some(now) and earlier.molds.get(mold) is some(was) and now.has_worn_since(was)
}

// No mold is removed, and no pour is changed or forgotten.
pub fn Line.keeps_pours_of(self, earlier: Line) -> Bool {
  earlier.molds.size <= @molds.size and every at, mold in earlier.molds {
    mold.used() <= @molds[at].used() and @molds[at].pours[..mold.used()] == mold.pours
  }
}

// The molds are as they were, and every order but this one is where it was or further along.
spec fn Line.spares_all_but(self, order: Int, earlier: Line) -> Bool {
  @molds == earlier.molds and every id, was in earlier.requests {
    if @requests.get(id) is some(now) { now.is_no_worse_than(was) } else { was.order == order }
  }
}

// It's for the same order, and has kept its mold or its cast, unless it has gone on to a later
// stage.
pub fn Request.is_no_worse_than(self, earlier: Request) -> Bool {
  @order == earlier.order and @quality == earlier.quality and match earlier.place {
    :waiting => true
    :booked(_) => @place == earlier.place or @place is :made(_)
    :made(_) => @place == earlier.place
  }
}

// How many times the cast is on the site, with an order or in the drawer.
pub spec fn Line.copies_of(self, cast: Cast) -> Int { holders(@requests, @drawer, cast) }

// Casts may have changed hands, but none has come or gone.
pub spec fn Line.has_same_casts_as(self, earlier: Line) -> Bool {
  every cast: Cast { @copies_of(cast) == earlier.copies_of(cast) }
}
