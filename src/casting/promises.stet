// What every change to a line has to keep. `State.rules` holds each mutation to the public
// functions. The spec functions are what the line's methods claim, for the proofs of those rules
// and of ledger.stet.
part of line

// A cast that was accepted on a mold stays there until it's made, unless that mold has worn. Only
// its order can say whether it may leave the line altogether, so rules.stet tests that.
pub fn Line.keeps_promises_of(self, earlier: Line) -> Bool {
  every id, request in earlier.requests {
    match (request.place, @requests.get(id)?.place) {
      (:booked(mold), some(:waiting)) => @has_worn_since(earlier, mold)
      (:booked(mold), some(:booked(now))) => now == mold or @has_worn_since(earlier, mold)
      else => true
    }
  }
}

fn Line.has_worn_since(self, earlier: Line, mold: Size) -> Bool {
  @molds.get(mold) is some(now) and earlier.molds.get(mold) is some(was) and now.has_worn_since(was)
}

// A mold that wears only gives up the casts that it can't hold any more, and no more of them than
// it has lost. So a failed pour pushes off one at most, and none while there's a cast to spare.
pub fn Line.sheds_fewest_since(self, earlier: Line) -> Bool {
  every at in 0..earlier.molds.size {
    not @has_worn_since(earlier, at) or @sheds_fewest_from(at, earlier)
  }
}

fn Line.sheds_fewest_from(self, mold: Size, earlier: Line) -> Bool {
  require mold < @molds.size and mold < earlier.molds.size

  study = pushed_off(earlier.requests, @requests, mold, :study)
  display = pushed_off(earlier.requests, @requests, mold, :display)
  excess = @molds[mold].excess(earlier.load(mold))
  study <= excess.study
    and display <= excess.display
    and study + display <= @molds[mold].wear_since(earlier.molds[mold])
}

fn pushed_off(
  earlier: Map<Int, Request>,
  later: Map<Int, Request>,
  mold: Size,
  quality: Quality,
) -> Int {
  earlier.count((id, was) => was.is_booked(mold, quality) and has_left(later.get(id)?.place, mold))
}

// Whether a request that was booked on the mold is now waiting, or is on another.
fn has_left(place: Place?, mold: Size) -> Bool {
  match place {
    some(:waiting) => true
    some(:booked(now)) => now != mold
    some(:made(_)) | none => false
  }
}

// No mold is removed, and no pour is changed or forgotten. A good one stays as sharp or as soft as
// it came out, or else moving the sharp limit could pass a soft cast as fit for study.
pub fn Line.keeps_pours_of(self, earlier: Line) -> Bool {
  earlier.molds.size <= @molds.size and every at, mold in earlier.molds {
    mold.used() <= @molds[at].used()
      and @molds[at].pours[..mold.used()] == mold.pours
      and every i, pour in mold.pours {
        pour.outcome is :failed or (i < @molds[at].limits.sharp) == (i < mold.limits.sharp)
      }
  }
}

// The molds are as they were, and every order but this one is where it was or further along.
pub spec fn Line.spares_all_but(self, order: Int, earlier: Line) -> Bool {
  @molds == earlier.molds and every id, was in earlier.requests {
    if @requests.get(id) is some(now) { now.is_no_worse_than(was) } else { was.order == order }
  }
}

// The molds and every request are just as they were, though there may be more requests.
pub spec fn Line.only_adds_to(self, earlier: Line) -> Bool {
  identical(@molds, earlier.molds)
    and every id, was in earlier.requests { @requests.get(id) == was }
}

// It's for the same order, and has kept its mold or its cast, unless it has gone on to a later
// stage.
pub fn Request.is_no_worse_than(self, earlier: Request) -> Bool {
  @order == earlier.order and @quality == earlier.quality and match earlier.place {
    :waiting => true
    :booked(_) => @place == earlier.place or @place is :made(_)
    :made(_) => @place == earlier.place
  }
}

// Each request that's still here is for the same order. If it had a cast, it has that one yet or
// else that one has been written off.
pub fn Line.carries_on_from(self, earlier: Line) -> Bool {
  every id, was in earlier.requests {
    @requests.get(id) is not some(now)
      or (now.order == was.order
        and now.quality == was.quality
        and (was.place is not :made(cast) or now.place == was.place or not @has_cast(cast)))
  }
}

pub spec fn Line.keeps_requests_of(self, earlier: Line) -> Bool {
  @carries_on_from(earlier) and every id, _ in earlier.requests { @requests.has(id) }
}

// Every cast that was on the site still is. Most haven't moved, which is quicker to see.
pub fn Line.keeps_casts_of(self, earlier: Line) -> Bool {
  claim if @has_same_casts_as(earlier) { result }

  earlier.drawer.all(cast => @drawer.has(cast) or @has_cast(cast))
    and every id, was in earlier.requests {
      was.place is not :made(cast) or @requests.get(id)?.place == was.place or @has_cast(cast)
    }
}

// How many times the cast is on the site.
pub spec fn Line.copies_of(self, cast: Cast) -> Int { holders(@requests, @drawer, cast) }

// Casts may have changed hands, but none has come or gone.
pub spec fn Line.has_same_casts_as(self, earlier: Line) -> Bool {
  every cast: Cast { @copies_of(cast) == earlier.copies_of(cast) }
}

// Every order is owed as many casts as it was, of the same quality and as urgently.
pub spec fn Line.owes_the_same_as(self, earlier: Line) -> Bool {
  @has_no_new_requests(earlier) and every order: Int {
    every quality: Quality { @owed_to(order, quality) == earlier.owed_to(order, quality) }
  }
}

pub spec fn Line.has_no_new_requests(self, earlier: Line) -> Bool {
  every id, now in @requests {
    earlier.requests.get(id) is some(was)
      and (was.order, was.quality, was.is_urgent) == (now.order, now.quality, now.is_urgent)
  }
}

// A cast that was good or sharp still counts as that, and one that has left doesn't come back.
pub spec fn Line.honors_casts_of(self, earlier: Line) -> Bool {
  every cast: Cast {
    every quality: Quality {
      if earlier.is_fit_for(cast, quality) {
        @is_fit_for(cast, quality) and @copies_of(cast) <= earlier.copies_of(cast)
      }
    }
  }
}
