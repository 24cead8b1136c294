// All the casting of one bone: its molds, a request for each cast that's on order, and the drawer
// of good casts that nobody has claimed. Nothing here knows who a customer is.
part booking
part closing
part lemmas
part pouring
part promises
part revising
part sequence
part shifts
part supply
part urgency

import server/store
import /share/bone { Quality }
import /share/happening { Cause, Shift }
import /share/mold_limits { Limits }
import ./mold { Load, Mold, Pour }

// `mold` is a position in the line's molds, and `number` counts that mold's pours from 1.
pub data Cast { mold: Size, number: Size }

// A booked request has no number of its own, since that changes as others go ahead of it.
pub type Place = waiting | booked(mold: Size) | made(Cast)

// An order has at most one item of each quality here, so those two name an item. An item of three
// casts makes three requests, and `is_urgent` is their order's mark.
pub data Request { order: Int, quality: Quality, place: Place, is_urgent: Bool = false }

pub fn Request.is_for(self, order: Int, quality: Quality) -> Bool {
  @order == order and @quality == quality
}

fn Request.is_booked(self, mold: Size, quality: Quality) -> Bool {
  @place == :booked(mold) and @quality == quality
}

pub type Line {
  pub readonly molds: List<Mold> = [],
  pub readonly requests: Map<Int, Request> = Map(),  // by id, oldest first
  pub readonly drawer: List<Cast> = [],
  next_id: Int = 0,
}
  // No mold is promised more casts than it has left, or more study casts than it has sharp ones.
  // allow(slow-guard): a bone has only a few molds, and only staff can add one.
  claim every at, mold in @molds {
    mold.can_hold(booked(@requests, at, :study), booked(@requests, at, :display))
  }
  claim every id, request in @requests { id < @next_id and is_possible(@molds, request) }
  claim every cast in @drawer { came_out_good(@molds, cast) }
  // No cast is with two orders, or with an order and in the drawer, or in the drawer twice.
  // allow(slow-guard): only staff can make a cast.
  claim is_each_held_once(@requests, @drawer)

pub Line is store.Row

fn booked(requests: Map<Int, Request>, mold: Size, quality: Quality) -> Size {
  requests.count((_, request) => request.is_booked(mold, quality))
}

// How many times a cast is held, by a request or in the drawer.
fn holders(requests: Map<Int, Request>, drawer: [Cast], cast: Cast) -> Int {
  requests.count((_, request) => request.place == :made(cast)) + drawer.count(it => it == cast)
}

fn is_each_held_once(requests: Map<Int, Request>, drawer: [Cast]) -> Bool {
  claim result == every cast: Cast { holders(requests, drawer, cast) <= 1 }

  drawer.all(cast => holders(requests, drawer, cast) == 1) and every _, request in requests {
    request.place is not :made(cast) or holders(requests, drawer, cast) == 1
  }
}

fn came_out_good(molds: [Mold], cast: Cast) -> Bool {
  cast.mold < molds.size
    and 1 <= cast.number <= molds[cast.mold].pours.size
    and molds[cast.mold].pours[cast.number - 1].outcome is :good
}

fn is_fit(molds: [Mold], cast: Cast, quality: Quality) -> Bool {
  came_out_good(molds, cast)
    and (quality is :display or cast.number <= molds[cast.mold].limits.sharp)
}

fn is_possible(molds: [Mold], request: Request) -> Bool {
  match request.place {
    :waiting => true
    :booked(mold) => mold < molds.size
    :made(cast) => is_fit(molds, cast, request.quality)
  }
}

pub fn Line.new() -> Line { Line {} }

pub fn Line.load(self, mold: Size) -> Load {
  Load { study: booked(@requests, mold, :study), display: booked(@requests, mold, :display) }
}

pub fn Line.molds_in_use(self) -> List<Size> {
  var in_use = List<Size>()
  for at, mold in @molds {
    if mold.left() > 0 { in_use.push(at) }
  }

  in_use
}

// In the order in which they'll be given places.
pub fn Line.waiting(self, quality: Quality) -> List<Request> {
  var ids = List<Int>()
  for id, request in @requests {
    if request.place is :waiting and request.quality == quality { ids.push(id) }
  }

  @in_turn(ids).map(id => @requests[id])
}

pub fn Line.is_sharp(self, cast: Cast) -> Bool { cast.number <= @molds[cast.mold].limits.sharp }

// Whether the cast is on the site, with an order or in the drawer.
pub fn Line.has_cast(self, cast: Cast) -> Bool { holders(@requests, @drawer, cast) > 0 }

// Whether the cast came out good, and sharp enough for this quality, wherever it is now.
pub fn Line.is_fit_for(self, cast: Cast, quality: Quality) -> Bool { is_fit(@molds, cast, quality) }

// How many casts the item is still owed. Claims use this to judge code that calls `is_for`, so it
// doesn't call that itself.
pub fn Line.owed_to(self, order: Int, quality: Quality) -> Size {
  @requests.count((_, request) => request.order == order and request.quality == quality)
}

pub fn Line.places_of(self, order: Int, quality: Quality) -> List<Place> {
  @requests.values().filter(request => request.is_for(order, quality)).map(request => request.place)
}
