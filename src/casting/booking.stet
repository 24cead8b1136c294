// Finding places for requests. Nothing in this file takes a place away.
part of line

// Gives each cast of a new item the best place that's free. Any that don't fit wait for a
// new mold.
pub fn Line.add_item(edit self, order: Int, quality: Quality, quantity: Size) {
  // Everyone who ordered earlier keeps the place that they had.
  claim @only_adds_to(old self)
  claim @requests.size == (old @requests).size + quantity and @has_same_casts_as(old self)
  claim @keeps_requests_of(old self) and @honors_casts_of(old self)
  claim @adds_requests_to(old self, order, quality, quantity)

  // It's accepted as far as there's room.
  claim if (old self).has_no_needless_wait() { @has_no_needless_wait() }

  for added in 0..quantity {
    invariant @adds_requests_to(old self, order, quality, added)
    invariant @has_same_casts_as(old self)
    invariant if (old self).has_no_needless_wait() { @has_no_needless_wait() }

    @add_request(order, quality)
  }
}

fn Line.add_request(edit self, order: Int, quality: Quality) {
  claim every id, request in old @requests { @requests.get(id) == request }
  claim @requests.size == (old @requests).size + 1
    and @adds_requests_to(old self, order, quality, 1)
  claim identical(@molds, old @molds) and @has_same_casts_as(old self)
  claim if (old self).has_no_needless_wait() { @has_no_needless_wait() }

  id = @next_id
  @next_id += 1
  @requests[id] = Request { order, quality, place: :waiting }
  prove @has_no_more_room_than(old self)
  _ = @take_from_drawer(id) or @book(id)

  // Nothing has come free for those who were waiting, and this one only waits if there's nothing.
  prove @has_no_more_room_than(old self)
  prove every it: Quality {
    if @has_mold_for(it) { (old self).has_mold_for(it) }
  }

  prove every it: Quality {
    if @has_spare_for(it) { (old self).has_spare_for(it) }
  }

  prove if @requests[id].place is :waiting {
    not @has_mold_for(quality) and not @has_spare_for(quality)
  }

  prove every other, request in @requests { other == id or (old @requests).get(other) == request }
}

// That order is owed `count` more casts of this quality, and no other item is owed any more or
// fewer.
pub spec fn Line.adds_requests_to(
  self,
  earlier: Line,
  order: Int,
  quality: Quality,
  count: Int,
) -> Bool {
  (every other: Int {
    every kind: Quality {
      @owed_to(other, kind)
        == earlier.owed_to(other, kind) + if other == order and kind == quality { count } else { 0 }
    }
  })
    and every id, request in @requests {
      earlier.requests.get(id) == request
        or (request.order == order and request.quality == quality and not request.is_urgent)
    }
}

pub fn Line.add_mold(edit self, limits: Limits) {
  claim @owes_the_same_as(old self) and @honors_casts_of(old self)
  claim @has_same_casts_as(old self) and @keeps_requests_of(old self) and @has_no_needless_wait()

  @molds.push(Mold { limits })
  @fill_gaps()
}

// How many more casts of this quality could be ordered before any had to wait.
pub fn Line.available(self, quality: Quality) -> Int {
  var total: Int = @drawer.count(cast => @suits(cast, quality))
  for at, mold in @molds { total += mold.room_for(quality, @load(at)) }
  total
}

// Offers whatever is free to those who could use it: study orders first, and each quality in turn.
// The drawer comes before the molds, since a booked request that it fills leaves room on one.
fn Line.fill_gaps(edit self) {
  claim @improves_on(old self) and @has_no_needless_wait()

  ids = @in_turn(@requests.keys())
  @offer_drawer(:study, ids)
  @offer_drawer(:display, ids)
  @offer_molds(:study, ids)
  @offer_molds(:display, ids)
}

fn Line.offer_drawer(edit self, quality: Quality, ids: [Int]) {
  proved require @has_just_these(ids)
  claim @improves_on(old self)
  claim not (@has_spare_for(quality) and @has_waiting(quality))

  for at, id in ids {
    invariant @improves_on(old self)
    invariant @has_served(ids[..at], quality)

    if @requests[id].quality != quality or @requests[id].place is :made(_) { continue }
    if not @take_from_drawer(id) { break }
  }
}

fn Line.offer_molds(edit self, quality: Quality, ids: [Int]) {
  proved require @has_just_these(ids)
  claim @improves_on(old self) and @has_no_more_room_than(old self)
  claim not (@has_mold_for(quality) and @has_waiting(quality))

  for at, id in ids {
    invariant @improves_on(old self) and @has_no_more_room_than(old self)
    invariant @has_served(ids[..at], quality)

    if @requests[id].quality != quality or @requests[id].place is not :waiting { continue }
    if not @book(id) { break }
  }
}

// The molds and casts are as they were, and each request is where it was or further along.
spec fn Line.improves_on(self, earlier: Line) -> Bool {
  identical(@molds, earlier.molds)
    and @has_same_casts_as(earlier)
    and @owes_the_same_as(earlier)
    and (every cast in @drawer { earlier.drawer.has(cast) })
    and every id, was in earlier.requests {
      @requests.get(id) is some(now) and now.is_no_worse_than(was)
    }
}

spec fn Line.has_no_more_room_than(self, earlier: Line) -> Bool {
  every at in 0..@molds.size {
    @load(at).study >= earlier.load(at).study and @load(at).display >= earlier.load(at).display
  }
}

// These are all of the line's requests.
spec fn Line.has_just_these(self, ids: [Int]) -> Bool {
  (every id in ids { @requests.has(id) }) and every id, _ in @requests { ids.has(id) }
}

// None of these requests is waiting for a cast of this quality.
spec fn Line.has_served(self, ids: [Int], quality: Quality) -> Bool {
  every id in ids {
    @requests.get(id) is some(request)
      and not (request.place is :waiting and request.quality == quality)
  }
}

// Fills a request from the drawer, and returns false if nothing there suits it. A display order
// only gets a sharp cast if there's no other.
fn Line.take_from_drawer(edit self, id: Int) -> Bool {
  proved require @requests.get(id) is some(request) and request.place is not :made(_)
  claim @improves_on(old self)
  claim every other: Int {
    other == id or @requests.get(other) == (old @requests).get(other)
  }

  claim @next_id == old @next_id and @requests.size == (old @requests).size
  claim if result { @requests[id].place is :made(_) } else { identical(self, old self) }
  claim result == (old self).has_spare_for(@requests[id].quality)
  claim if (old @requests)[id].place is :waiting { @has_no_more_room_than(old self) }

  quality = @requests[id].quality
  at = @drawer.find_where(cast => @suits(cast, quality) and not @is_sharp(cast))
    else @drawer.find_where(cast => @suits(cast, quality))
    else return false
  @requests[id].place = :made(@drawer.remove(at))
  true
}

fn Line.suits(self, cast: Cast, quality: Quality) -> Bool {
  match quality {
    :study => @is_sharp(cast)
    :display => not (@is_sharp(cast) and @molds[cast.mold].limits.saves_sharp)
  }
}

// Books a waiting request on a mold, and returns false if none has room.
fn Line.book(edit self, id: Int) -> Bool {
  proved require @requests.get(id)?.place == :waiting
  claim @improves_on(old self) and @has_no_more_room_than(old self)
  claim every other: Int {
    other == id or @requests.get(other) == (old @requests).get(other)
  }

  claim @next_id == old @next_id and @requests.size == (old @requests).size
  claim if result { @requests[id].place is :booked(_) } else { identical(self, old self) }
  claim result == (old self).has_mold_for(@requests[id].quality)

  mold = @best_mold(@requests[id].quality) else return false
  @requests[id].place = :booked(mold)
  true
}

// The most worn mold that has room, which keeps the fresher ones' sharp casts for later.
fn Line.best_mold(self, quality: Quality) -> Size? {
  claim if result is some(at) { @has_room(at, quality) }
  claim if result is none {
    every at in 0..@molds.size { not @has_room(at, quality) }
  }

  var best: Size? = none
  for at, mold in @molds {
    invariant if best is some(found) {
      @has_room(found, quality)
    } else {
      every earlier in 0..at { not @has_room(earlier, quality) }
    }

    if not @has_room(at, quality) { continue }
    if best is some(other) and @molds[other].sharp_left() <= mold.sharp_left() { continue }
    best = at
  }

  best
}

fn Line.has_room(self, mold: Size, quality: Quality) -> Bool {
  claim result == (mold < @molds.size and fits_one_more(@molds[mold], @load(mold), quality))

  mold < @molds.size and @molds[mold].room_for(quality, @load(mold)) > 0
}
