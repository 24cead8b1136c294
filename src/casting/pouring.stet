// Recording pours, which is what wears a mold out.
part of line

// A good cast goes to whoever is first in the mold's sequence, or else in the drawer. After a
// failure everyone moves one cast later, and whoever no longer fits looks for another mold.
pub fn Line.record(edit self, mold: Size, pour: Pour) {
  require mold < @molds.size and @molds[mold].left() > 0

  // Every pour uses up exactly one cast, of this mold alone.
  claim @molds.size == (old @molds).size
  claim @molds[mold].left() == (old @molds)[mold].left() - 1
  claim @molds[mold].pours == (old @molds)[mold].pours + [pour]
  claim every at, other in @molds { at == mold or other == (old @molds)[at] }
  claim @keeps_promises_of(old self) and @keeps_pours_of(old self)
  claim @sheds_fewest_since(old self) and @has_no_needless_wait()
  claim @keeps_requests_of(old self) and @owes_the_same_as(old self) and @honors_casts_of(old self)

  // A good pour adds its cast to those on the site, and a failed one adds nothing.
  spec poured_cast = Cast { mold, number: (old @molds)[mold].pours.size + 1 }
  claim every cast: Cast {
    @copies_of(cast)
      == (old self).copies_of(cast) + Int(pour.outcome is :good and cast == poured_cast)
  }

  // Whoever the sequence showed with that cast's number gets that cast.
  claim if pour.outcome is :good {
    every slot in (old self).sequence(mold) {
      if slot.number == poured_cast.number and slot.request_id is some(id) {
        @requests.get(id)?.place == :made(poured_cast)
      }
    }
  }

  // A good pour costs nobody their place.
  claim if pour.outcome is :good {
    every id, was in old @requests { @requests.get(id) is some(now) and now.is_no_worse_than(was) }
  }

  var poured = copy @molds[mold]
  poured.pours.push(pour)
  match pour.outcome {
    :good => @hand_out(mold, poured)
    :failed => @refit(mold, poured)
  }

  prove if pour.outcome is :failed { @has_worn_since(old self, mold) }
  spec shed = self
  @fill_gaps()
  proof filling_keeps_promises(old self, shed, self)
  proof filling_pushes_none_off(old self, shed, self, mold, :study)
  proof filling_pushes_none_off(old self, shed, self, mold, :display)
}

// The request that the mold's next good cast is for.
pub fn Line.next_request(self, mold: Size) -> Int? {
  require mold < @molds.size
  claim result == @sequence(mold).first()?.request_id

  (early, late) = @split_bookings(mold)
  if early.first() is some(id) { return id }
  if @molds[mold].saved_left() > 0 { none } else { late.first() }
}

// The request that would lose its place on the mold if the next pour failed.
pub fn Line.at_risk(self, mold: Size) -> Int? {
  require mold < @molds.size

  if @molds[mold].left() == 0 { return none }
  var failed = copy @molds[mold]
  failed.pours.push(Pour { outcome: :failed, preparator_id: "", at: Moment.epoch() })
  @first_to_go(mold, failed)
}

fn Line.hand_out(edit self, mold: Size, poured: Mold) {
  proved require mold < @molds.size and @molds[mold].left() > 0
  proved require poured.limits == @molds[mold].limits and not poured.is_retired
  proved require poured.used() == @molds[mold].used() + 1 and poured.follows(@molds[mold])
  proved require poured.pours[poured.used() - 1].outcome is :good
  spec made = Cast { mold, number: poured.used() }
  claim @molds.size == (old @molds).size and @molds[mold] == poured
  claim every at, other in @molds { at == mold or other == (old @molds)[at] }
  claim every cast: Cast {
    @copies_of(cast) == (old self).copies_of(cast) + Int(cast == made)
  }

  claim @owes_the_same_as(old self)
  claim every id, was in old @requests {
    @requests.get(id) is some(now) and now.is_no_worse_than(was)
  }

  claim if (old self).sequence(mold).first()?.request_id is some(id) {
    @requests.get(id)?.place == :made(made)
  }

  cast = Cast { mold, number: poured.used() }
  match @next_request(mold) {
    some(id) => @requests[id].place = :made(cast)
    none => @drawer.push(cast)
  }

  @molds[mold] = poured
}

// Puts `changed` in the mold's place, once it has shed the requests that it can't hold.
fn Line.refit(edit self, mold: Size, changed: Mold) {
  proved require mold < @molds.size and changed.follows(@molds[mold])
  claim @molds.size == (old @molds).size and @molds[mold] == changed
  claim @has_same_casts_as(old self) and @owes_the_same_as(old self)
  claim every at, other in @molds { at == mold or other == (old @molds)[at] }
  claim every id, request in old @requests {
    @requests.get(id) == request
      or (request.place == :booked(mold)
        and @requests.get(id) == Request { ..request, place: :waiting })
  }

  claim if changed.can_hold((old self).load(mold).study, (old self).load(mold).display) {
    identical(@requests, old @requests)
  }

  spec excess = changed.excess((old self).load(mold))
  claim pushed_off(old @requests, @requests, mold, :study) <= excess.study
  claim pushed_off(old @requests, @requests, mold, :display) <= excess.display

  while @first_to_go(mold, changed) is some(id) {
    invariant every other: Int {
      @requests.get(other) == (old @requests).get(other) or @requests.get(other)?.place == :waiting
    }

    invariant @has_same_casts_as(old self) and @owes_the_same_as(old self)
    invariant every quality: Quality {
      pushed_off(old @requests, @requests, mold, quality) + booked(@requests, mold, quality)
        == booked(old @requests, mold, quality)
    }

    invariant pushed_off(old @requests, @requests, mold, :study) <= excess.study
    invariant pushed_off(old @requests, @requests, mold, :display) <= excess.display

    spec before = @requests
    @requests[id].place = :waiting
    proof one_more_is_pushed_off(old @requests, before, @requests, id, mold, :study)
    proof one_more_is_pushed_off(old @requests, before, @requests, id, mold, :display)
  }

  @molds[mold] = changed
}

// The last study request in turn if there are too many to be sharp, or else the last display
// request. It's none if `changed` can hold them all.
fn Line.first_to_go(self, mold: Size, changed: Mold) -> Int? {
  spec booked_now = @load(mold)
  claim (result is none) == changed.can_hold(booked_now.study, booked_now.display)
  claim if result is some(id) {
    @requests.get(id) is some(request)
      and request.place == :booked(mold)
      and (request.quality is :study) == (booked_now.study > changed.sharp_left())
  }

  load = @load(mold)
  if changed.can_hold(load.study, load.display) { return none }
  @booked_ids(mold, if load.study > changed.sharp_left() { :study } else { :display }).last()
}
