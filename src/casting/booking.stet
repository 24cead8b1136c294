// Finding places for requests. Nothing in this file takes a place away.
part of line

// Gives each cast of a new order the best place that's free. Any that don't fit wait for a new
// mold.
pub fn Line.add_order(edit self, order: Int, quality: Quality, quantity: Size) {
  // Everyone who ordered earlier keeps the place that they had.
  claim every id, request in old @requests { @requests.get(id) == request }
  claim @requests.size == (old @requests).size + quantity
  claim identical(@molds, old @molds)

  for _ in 0..quantity {
    id = @next_id
    @next_id += 1
    @requests[id] = Request { order, quality, place: :waiting }
    _ = @book(id)
  }
}

pub fn Line.add_mold(edit self, limits: Limits) {
  @molds.push(Mold { limits })
  @fill_gaps()
}

// How many more casts of this quality could be ordered before any had to wait.
pub fn Line.available(self, quality: Quality) -> Int {
  var total = 0
  for at, mold in @molds { total += mold.room_for(quality, @load(at)) }
  total
}

// Offers whatever is free to those who are waiting: study orders first, and then the oldest.
fn Line.fill_gaps(edit self) {
  for quality in [Quality.study, Quality.display] {
    for id in @requests.keys() {
      if @requests.get(id) is some(request)
          and request.quality == quality
          and request.place is :waiting {
        if not @book(id) { break }
      }
    }
  }
}

// Books a waiting request on a mold, and returns false if none has room.
fn Line.book(edit self, id: Int) -> Bool {
  request = @requests.get(id) else return false
  mold = @best_mold(request.quality) else return false
  @requests[id] = Request { ..request, place: :booked(mold) }
  true
}

// The most worn mold that has room, which keeps the fresher ones' sharp casts for later.
fn Line.best_mold(self, quality: Quality) -> Size? {
  claim if result is some(at) { @has_room(at, quality) }
  claim if result is none {
    every at in 0..@molds.size { not @has_room(at, quality) }
  }

  var best: Size? = none
  for at, mold in @molds {
    invariant if best is some(found) {
      @has_room(found, quality)
    } else {
      every earlier in 0..at { not @has_room(earlier, quality) }
    }

    if not @has_room(at, quality) { continue }
    if best is some(other) and @molds[other].sharp_left() <= mold.sharp_left() { continue }
    best = at
  }

  best
}

fn Line.has_room(self, mold: Size, quality: Quality) -> Bool {
  mold < @molds.size and @molds[mold].room_for(quality, @load(mold)) > 0
}
