// How orders stand, for their customers and for staff.
import server/backend { Staff, User }
import ../share/bone { Dollars, Quality, Shape }
import ../share/ordering { Stage }
import ./access { FoundOrder }
import ./account
import ./casting/line { Cast, Line, Place }
import ./order { Event, Order }
import ./state { State }
import ./strips { Strip }

// `sent`, `made`, `booked` and `waiting` count its casts. A canceled order's total is for those
// that were sent.
pub data OrderSummary {
  key number: Int,
  bone_id: Text,
  bone: Text,
  shape: Shape,
  quality: Quality,
  quantity: Int,
  total: Dollars,
  customer: Text,
  institution: Text,
  placed_at: Moment,
  stage: Stage,
  sent: Int,
  made: Int,
  booked: Int,
  waiting: Int,
}

// Where one cast of an order is. `ahead` counts pours for a booked cast, and casts of the same
// quality for one that's waiting.
pub type Progress =
  | sent(mold: Size, number: Size)
  | made(mold: Size, number: Size)
  | booked(mold: Int, number: Int, ahead: Int)
  | waiting(ahead: Int)

// What a decision to send or cancel depends on: the casts that would go in a parcel or the drawer,
// and how many have gone already and have to be paid for.
pub data Standing { number: Int, made: List<Cast>, sent: Size = 0 }

pub data OrderDetails {
  standing: Standing,
  summary: OrderSummary,
  unit_price: Dollars,
  email: Text,
  address: Text,
  note: Text,
  casts: List<Progress>,
  molds: List<Strip>,    // those that it's booked on
  history: List<Event>,  // newest first
}

pub data Delivery { institution: Text = "", address: Text = "" }

// Newest first.
export query mine(user: User, db: State) -> List<OrderSummary> {
  summarize_each(db, access.own_orders(db, user).reversed())
}

export query all(staff: Staff, db: State) -> List<OrderSummary> {
  numbers = db.orders.all().keys()
  summarize_each(db, numbers.map(number => access.order(db, User.of_staff(staff), number)))
}

export query one(user: User, db: State, number: Int) -> OrderDetails {
  found = access.order(db, user, number)
  line = access.line(db, found.order.bone_id)
  places = line.places_of(number)
  OrderDetails {
    standing: standing(db, found),
    summary: summarize(db, found, places),
    unit_price: found.order.unit_price,
    email: found.order.email,
    address: found.order.wanted.address,
    note: found.order.wanted.note,
    casts: found.order.sent.map(cast => Progress.sent(cast.mold, cast.number))
      + progress(line, number),
    molds: line.molds_in_use()
      .filter(mold => places.has(:booked(mold)))
      .map(mold => strips.of(line, mold, order => order == number)),
    history: access.history(db, user, number).reversed(),
  }
}

// Where their last order went, so that they needn't type it again. A visitor gets none.
export query last_delivery(user: User?, db: State) -> Delivery? by anyone {
  last = access.newest_own_order(db, try user)?.order.wanted else return Delivery {}
  Delivery { institution: last.institution, address: last.address }
}

pub fn standing(db: State, found: FoundOrder) -> Standing {
  Standing {
    number: found.number,
    made: access.line(db, found.order.bone_id).made_for(found.number, Quality.all),
    sent: found.order.sent.size,
  }
}

// A line may be long, so each is read just once.
fn summarize_each(db: State, orders: [FoundOrder]) -> List<OrderSummary> {
  var bone_ids = Set<Text>(), places = Map<Int, List<Place>>()
  for found in orders {
    if found.order.is_open() { bone_ids.add(found.order.bone_id) }
  }

  for bone_id in bone_ids {
    for _, request in access.line(db, bone_id).requests {
      places.get_or_insert(request.order, []).push(request.place)
    }
  }

  orders.map(found => summarize(db, found, places.get(found.number) else []))
}

// `places` has one for each cast that the order is still owed.
fn summarize(db: State, found: FoundOrder, places: [Place]) -> OrderSummary {
  order = found.order
  bone = access.specimen(db, order.bone_id).bone
  charged: Int = if order.is_canceled { order.sent.size } else { order.wanted.quantity }
  OrderSummary {
    number: found.number,
    bone_id: order.bone_id,
    bone: bone.name,
    shape: bone.shape,
    quality: order.wanted.quality,
    quantity: order.wanted.quantity,
    total: Dollars.units(order.unit_price.units * charged),
    customer: account.name_of(db, found.customer_id),
    institution: order.wanted.institution,
    placed_at: order.placed_at,
    stage: stage_of(order, places),
    sent: order.sent.size,
    made: places.count(place => place is :made(_)),
    booked: places.count(place => place is :booked(_)),
    waiting: places.count(place => place is :waiting),
  }
}

fn stage_of(order: Order, places: [Place]) -> Stage {
  if order.is_canceled { return :canceled }
  if not order.is_open() { return :sent }
  if places.has(:waiting) { return :waiting }
  if places.all(place => place is :made(_)) { :ready } else { :booked }
}

// The order's casts that are made, then those that are booked, and then those that wait.
fn progress(line: Line, order: Int) -> List<Progress> {
  var casts = line.made_for(order, Quality.all).map(cast => Progress.made(cast.mold, cast.number))
  for mold in line.molds_in_use() {
    for ahead, slot in line.sequence(mold) {
      if slot.request_id is some(id) and line.requests[id].order == order {
        casts.push(:booked(mold, slot.number, ahead))
      }
    }
  }

  for quality in Quality.all {
    for ahead, request in line.waiting(quality) {
      if request.order == order { casts.push(:waiting(ahead)) }
    }
  }

  casts
}
