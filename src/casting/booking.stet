// Finding places for requests. Nothing in this file takes a place away.
part of line

// Gives each cast of a new order the best place that's free. Any that don't fit wait for a new
// mold.
pub fn Line.add_order(edit self, order: Int, quality: Quality, quantity: Size) {
  // Everyone who ordered earlier keeps the place that they had.
  claim every id, request in old @requests { @requests.get(id) == request }
  claim @requests.size == (old @requests).size + quantity
  claim identical(@molds, old @molds) and @has_same_casts_as(old self)

  for _ in 0..quantity {
    invariant @has_same_casts_as(old self)

    id = @next_id
    @next_id += 1
    @requests[id] = Request { order, quality, place: :waiting }
    _ = @take_from_drawer(id) or @book(id)
  }
}

pub fn Line.add_mold(edit self, limits: Limits) {
  claim @has_same_casts_as(old self)

  @molds.push(Mold { limits })
  @fill_gaps()
}

// How many more casts of this quality could be ordered before any had to wait.
pub fn Line.available(self, quality: Quality) -> Int {
  var total: Int = @drawer.count(cast => @suits(cast, quality))
  for at, mold in @molds { total += mold.room_for(quality, @load(at)) }
  total
}

// Offers whatever is free to those who could use it: study orders first, and then the oldest. The
// drawer comes before the molds, since a booked request that it fills leaves room on one.
fn Line.fill_gaps(edit self) {
  claim @improves_on(old self)

  @offer_drawer(:study)
  @offer_drawer(:display)
  @offer_molds(:study)
  @offer_molds(:display)
}

fn Line.offer_drawer(edit self, quality: Quality) {
  claim @improves_on(old self)

  for id in @requests.keys() {
    invariant @improves_on(old self)

    if @requests[id].quality != quality or @requests[id].place is :made(_) { continue }
    if not @take_from_drawer(id) { break }
  }
}

fn Line.offer_molds(edit self, quality: Quality) {
  claim @improves_on(old self)

  for id in @requests.keys() {
    invariant @improves_on(old self)

    if @requests[id].quality != quality or @requests[id].place is not :waiting { continue }
    if not @book(id) { break }
  }
}

// The molds and casts are as they were, and each request is where it was or further along.
spec fn Line.improves_on(self, earlier: Line) -> Bool {
  identical(@molds, earlier.molds)
    and @has_same_casts_as(earlier)
    and every id, was in earlier.requests {
      @requests.get(id) is some(now) and now.is_no_worse_than(was)
    }
}

// Fills a request from the drawer, and returns false if nothing there suits it. A display order
// only gets a sharp cast if there's no other.
fn Line.take_from_drawer(edit self, id: Int) -> Bool {
  proved require @requests.get(id) is some(request) and request.place is not :made(_)
  claim @improves_on(old self)
  claim every other: Int {
    other == id or @requests.get(other) == (old @requests).get(other)
  }

  claim @next_id == old @next_id and @requests.size == (old @requests).size
  claim result or identical(self, old self)

  quality = @requests[id].quality
  at = @drawer.find_where(cast => @suits(cast, quality) and not @is_sharp(cast))
    else @drawer.find_where(cast => @suits(cast, quality))
    else return false
  @requests[id].place = :made(@drawer.remove(at))
  true
}

fn Line.suits(self, cast: Cast, quality: Quality) -> Bool {
  match quality {
    :study => @is_sharp(cast)
    :display => not (@is_sharp(cast) and @molds[cast.mold].limits.saves_sharp)
  }
}

// Books a waiting request on a mold, and returns false if none has room.
fn Line.book(edit self, id: Int) -> Bool {
  request = @requests[id]
  if request.place is not :waiting { return false }
  mold = @best_mold(request.quality) else return false
  @requests[id].place = :booked(mold)
  true
}

// The most worn mold that has room, which keeps the fresher ones' sharp casts for later.
fn Line.best_mold(self, quality: Quality) -> Size? {
  claim if result is some(at) { @has_room(at, quality) }
  claim if result is none {
    every at in 0..@molds.size { not @has_room(at, quality) }
  }

  var best: Size? = none
  for at, mold in @molds {
    invariant if best is some(found) {
      @has_room(found, quality)
    } else {
      every earlier in 0..at { not @has_room(earlier, quality) }
    }

    if not @has_room(at, quality) { continue }
    if best is some(other) and @molds[other].sharp_left() <= mold.sharp_left() { continue }
    best = at
  }

  best
}

fn Line.has_room(self, mold: Size, quality: Quality) -> Bool {
  mold < @molds.size and @molds[mold].room_for(quality, @load(mold)) > 0
}
