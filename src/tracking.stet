// How orders stand, for their customers and for staff.
import server/backend { User }
import ../share/bone { Dollars, Quality, Shape }
import ../share/ordering { Stage }
import ./access { FoundOrder }
import ./account
import ./casting/line { Line, Place }
import ./order { Order }
import ./state { State }
import ./strips { Strip }

// `made`, `booked` and `waiting` count an open order's casts.
pub data OrderSummary {
  key number: Int,
  bone_id: Text,
  bone: Text,
  shape: Shape,
  quality: Quality,
  quantity: Int,
  total: Dollars,
  customer: Text,
  institution: Text,
  placed_at: Moment,
  stage: Stage,
  made: Int,
  booked: Int,
  waiting: Int,
}

// Where one cast of an order is. `ahead` counts pours for a booked cast, and casts of the same
// quality for one that's waiting.
pub type Progress =
  | made(mold: Size, number: Size)
  | booked(mold: Int, number: Int, ahead: Int)
  | waiting(ahead: Int)

pub data OrderDetails {
  summary: OrderSummary,
  unit_price: Dollars,
  address: Text,
  note: Text,
  casts: List<Progress>,
  molds: List<Strip>,  // those that it's booked on
}

pub data Delivery { institution: Text = "", address: Text = "" }

// Newest first.
export query mine(user: User, db: State) -> List<OrderSummary> {
  access.own_orders(db, user).reversed().map(found => summarize(db, found))
}

export query one(user: User, db: State, number: Int) -> OrderDetails {
  found = access.order(db, user, number)
  line = access.line(db, found.order.bone_id)
  places = line.places_of(number)
  OrderDetails {
    summary: summarize(db, found),
    unit_price: found.order.unit_price,
    address: found.order.wanted.address,
    note: found.order.wanted.note,
    casts: match found.order.status {
      :open => progress(line, number)
      :sent(casts, _) => casts.map(cast => Progress.made(cast.mold, cast.number))
      :canceled(_) => []
    },
    molds: line.molds_in_use()
      .filter(mold => places.has(:booked(mold)))
      .map(mold => strips.of(line, mold, order => order == number)),
  }
}

// Where their last order went, so that they needn't type it again. A visitor gets none.
export query last_delivery(user: User?, db: State) -> Delivery? by anyone {
  orders = access.own_orders(db, try user)
  last = orders.last()?.order.wanted else return Delivery {}
  Delivery { institution: last.institution, address: last.address }
}

fn summarize(db: State, found: FoundOrder) -> OrderSummary {
  order = found.order
  bone = access.specimen(db, order.bone_id).bone
  places: List<Place> = if order.status is :open {
    access.line(db, order.bone_id).places_of(found.number)
  } else {
    []
  }

  OrderSummary {
    number: found.number,
    bone_id: order.bone_id,
    bone: bone.name,
    shape: bone.shape,
    quality: order.wanted.quality,
    quantity: order.wanted.quantity,
    total: Dollars.units(order.unit_price.units * order.wanted.quantity),
    customer: account.name_of(db, found.customer_id),
    institution: order.wanted.institution,
    placed_at: order.placed_at,
    stage: stage_of(order, places),
    made: places.count(place => place is :made(_)),
    booked: places.count(place => place is :booked(_)),
    waiting: places.count(place => place is :waiting),
  }
}

fn stage_of(order: Order, places: [Place]) -> Stage {
  match order.status {
    :sent(_, _) => :sent
    :canceled(_) => :canceled
    :open if places.has(:waiting) => :waiting
    :open if places.all(place => place is :made(_)) => :ready
    :open => :booked
  }
}

// The order's casts that are made, then those that are booked, and then those that wait.
fn progress(line: Line, order: Int) -> List<Progress> {
  var casts = List<Progress>()
  for place in line.places_of(order) {
    if place is :made(cast) { casts.push(:made(cast.mold, cast.number)) }
  }

  for mold in line.molds_in_use() {
    for ahead, slot in line.sequence(mold) {
      if slot.request_id is some(id) and line.requests[id].order == order {
        casts.push(:booked(mold, slot.number, ahead))
      }
    }
  }

  for quality in Quality.all {
    for ahead, request in line.waiting(quality) {
      if request.order == order { casts.push(:waiting(ahead)) }
    }
  }

  casts
}
