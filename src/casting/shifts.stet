// What a change did to the orders that were already on the line, so that their customers can be
// told.
part of line

// How many casts of each order's item were shifted in each way.
pub fn Line.shifts_since(self, earlier: Line) -> Map<(Int, Quality, Shift), Int> {
  var counts = Map<(Int, Quality, Shift), Int>()
  for id, was in earlier.requests {
    now = @requests.get(id) else continue
    if now.place == was.place { continue }
    counts.get_or_insert((was.order, was.quality, @shift(earlier, was.place, now.place)), 0) += 1
  }

  counts
}

// How many casts have lost the mold that they were booked on.
pub fn Line.pushed_off_since(self, earlier: Line) -> Int {
  var total = 0
  for (_, _, shift), count in @shifts_since(earlier) {
    if shift is :moved(_) | :pushed_off(_) { total += count }
  }

  total
}

// How many sharp casts have left the drawer.
pub fn Line.sharp_given_since(self, earlier: Line) -> Int {
  claim @spent_on_display_since(earlier) <= result

  earlier.drawer.count(cast => earlier.is_sharp(cast) and not @drawer.has(cast))
}

// How many of the sharp casts that were in the drawer are now with display orders.
pub spec fn Line.spent_on_display_since(self, earlier: Line) -> Int {
  earlier.drawer.count(cast => {
    cast.number <= earlier.molds[cast.mold].limits.sharp and any _, request in @requests {
      request.quality is :display and request.place == :made(cast)
    }
  })
}

fn Line.shift(self, earlier: Line, from: Place, to: Place) -> Shift {
  match (from, to) {
    (:made(_), _) => :broken
    (_, :made(_)) => :made
    (:waiting, _) => :accepted
    (:booked(mold), :booked(_)) => :moved(@cause(earlier, mold))
    (:booked(mold), :waiting) => :pushed_off(@cause(earlier, mold))
  }
}

fn Line.cause(self, earlier: Line, mold: Size) -> Cause {
  if @molds[mold].used() > earlier.molds[mold].used() { :failed_pour } else { :worn_mold }
}
