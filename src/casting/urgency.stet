// Marking an order as urgent, and the turns that requests take because of that.
part of line

// Nobody gains or loses a place by this, so there's nothing to offer to those who wait.
pub fn Line.set_urgent(edit self, order: Int, is_urgent: Bool) {
  claim @only_marks(order, old self) and @has_mark(order, is_urgent)
  claim if (old self).has_no_needless_wait() { @has_no_needless_wait() }

  ids = @requests.keys()
  for at, id in ids {
    invariant @only_marks(order, old self)
    invariant every done in ids[..at] {
      @requests.get(done) is some(it) and (it.order != order or it.is_urgent == is_urgent)
    }

    if @requests[id].order == order { @requests[id].is_urgent = is_urgent }
  }
}

// Nothing differs but that order's marks. So everyone has the same places and casts, and is owed
// the same.
pub spec fn Line.only_marks(self, order: Int, earlier: Line) -> Bool {
  identical(@molds, earlier.molds)
    and identical(@drawer, earlier.drawer)
    and @has_same_casts_as(earlier)
    and (every at in 0..@molds.size { @load(at) == earlier.load(at) })
    and (every other: Int {
      every quality: Quality { @owed_to(other, quality) == earlier.owed_to(other, quality) }
    })
    and (every id, _ in @requests { earlier.requests.has(id) })
    and every id, was in earlier.requests {
      @requests.get(id) is some(now)
        and (now.order, now.quality, now.place) == (was.order, was.quality, was.place)
        and (was.order == order or now.is_urgent == was.is_urgent)
    }
}

pub spec fn Line.has_mark(self, order: Int, is_urgent: Bool) -> Bool {
  every _, request in @requests { request.order != order or request.is_urgent == is_urgent }
}

spec fn Line.has_urgent_first(self, ids: [Int]) -> Bool {
  every i, id in ids {
    every earlier in ids[..i] {
      @requests.get(earlier)?.is_urgent == true or @requests.get(id)?.is_urgent != true
    }
  }
}

// Puts requests in the order of their turns: the urgent ones first, and then the oldest. A long
// line comes with its ids in order already, so this is much quicker than sorting by both at once.
fn Line.in_turn(self, ids: [Int]) -> List<Int> {
  proved require every id in ids { @requests.has(id) }
  claim is_permutation(result, ids) and @has_urgent_first(result)

  oldest_first = ids.sorted()
  var urgent = List<Int>(), rest = List<Int>()
  for at, id in oldest_first {
    invariant is_permutation(urgent + rest, oldest_first[..at])

    if @requests[id].is_urgent { urgent.push(id) } else { rest.push(id) }
  }

  urgent + rest
}
