// How orders stand, for their customers and for staff.
import server/backend { Staff, User }
import ../share/bone { Dollars, Quality, Shape }
import ../share/ordering { ItemKey, Sending, Stage }
import ./access { FoundOrder }
import ./account
import ./casting/line { Cast, Line, Place }
import ./order { Event, Item }
import ./state { State }
import ./strips { Strip }

// `sent`, `made`, `booked` and `waiting` count its casts, and `charged` those that are paid for.
pub data ItemSummary {
  key item: ItemKey,
  bone: Text,
  shape: Shape,
  quantity: Int,
  unit_price: Dollars,
  charged: Int,
  total: Dollars,
  stage: Stage,
  sent: Int,
  made: Int,
  booked: Int,
  waiting: Int,
}

pub data OrderSummary {
  key number: Int,
  items: List<ItemSummary>,
  total: Dollars,
  customer: Text,
  institution: Text,
  placed_at: Moment,
  stage: Stage,
  is_urgent: Bool,  // never once it's closed
}

// Where one cast of an order is. `ahead` counts pours for a booked cast, and casts of the same
// quality for one that's waiting.
pub type Progress =
  | sent(mold: Size, number: Size)
  | made(mold: Size, number: Size)
  | booked(mold: Int, number: Int, ahead: Int)
  | waiting(ahead: Int)

pub data MadeCast { item: ItemKey, cast: Cast }

// What a decision to send or cancel depends on: the casts that would go in a parcel or the drawer,
// and how many have gone already and have to be paid for. It covers the whole order if `item` is
// none.
pub data Standing { number: Int, item: ItemKey? = none, made: List<MadeCast>, sent: Int = 0 }

pub data ItemDetails {
  standing: Standing,
  summary: ItemSummary,
  casts: List<Progress>,
  molds: List<Strip>,  // those that it's booked on
}

pub data OrderDetails {
  standing: Standing,
  summary: OrderSummary,
  email: Text,
  address: Text,
  note: Text,
  sending: Sending,
  items: List<ItemDetails>,
  history: List<Event>,  // newest first
}

// Where a customer's last order went. `order` is its number, which is never shown: the delivery
// form names its draft by it, so that each order starts with a fresh one.
pub data Delivery { order: Int? = none, institution: Text = "", address: Text = "" }

// Newest first.
export query mine(user: User, db: State) -> List<OrderSummary> {
  summarize_each(db, access.own_orders(db, user).reversed())
}

export query all(staff: Staff, db: State) -> List<OrderSummary> {
  numbers = db.orders.all().keys()
  summarize_each(db, numbers.map(number => access.order(db, User.of_staff(staff), number)))
}

export query one(user: User, db: State, number: Int) -> OrderDetails {
  found = access.order(db, user, number)
  items = found.order.items.map((key, item) => describe_item(db, found, key, item))
  OrderDetails {
    standing: standing(db, found, none),
    summary: summarize(db, found, items.map(item => item.summary)),
    email: found.order.email,
    address: found.order.address,
    note: found.order.note,
    sending: found.order.sending,
    items,
    history: access.history(db, user, number).reversed(),
  }
}

// So that they needn't type it again.
export query last_delivery(user: User, db: State) -> Delivery {
  last = access.newest_own_order(db, user) else return Delivery {}
  Delivery { order: last.number, institution: last.order.institution, address: last.order.address }
}

pub fn standing(db: State, found: FoundOrder, only: ItemKey?) -> Standing {
  var made = List<MadeCast>(), sent = 0
  for key, item in found.order.items {
    if only is some(wanted) and key != wanted { continue }
    made += access.line(db, key.bone_id)
      .made_for(found.number, key.quality)
      .map(cast => MadeCast { item: key, cast })
    sent += item.sent.size
  }

  Standing { number: found.number, item: only, made, sent }
}

fn describe_item(db: State, found: FoundOrder, key: ItemKey, item: Item) -> ItemDetails {
  (number, line) = (found.number, access.line(db, key.bone_id))
  places = line.places_of(number, key.quality)
  ItemDetails {
    standing: standing(db, found, key),
    summary: summarize_item(db, key, item, places),
    casts: item.sent.map(cast => Progress.sent(cast.mold, cast.number))
      + progress(line, number, key.quality),
    molds: line.molds_in_use()
      .filter(mold => places.has(:booked(mold)))
      .map(mold => strips.of(line, mold, request => request.is_for(number, key.quality))),
  }
}

// A line may be long, so each is read just once.
fn summarize_each(db: State, orders: [FoundOrder]) -> List<OrderSummary> {
  var places = Map<Text, Map<(Int, Quality), List<Place>>>()  // by bone, and then by item
  orders.map(found => summarize(db, found, found.order.items.map((key, item) => {
    if not item.is_open() { return summarize_item(db, key, item, []) }
    edit on_line =
      places.get_or_insert_by(key.bone_id, () => places_by_item(access.line(db, key.bone_id)))
    summarize_item(db, key, item, on_line.get((found.number, key.quality)) else [])
  })))
}

fn places_by_item(line: Line) -> Map<(Int, Quality), List<Place>> {
  var places = Map<(Int, Quality), List<Place>>()
  for _, request in line.requests {
    places.get_or_insert((request.order, request.quality), []).push(request.place)
  }

  places
}

fn summarize(db: State, found: FoundOrder, items: [ItemSummary]) -> OrderSummary {
  OrderSummary {
    number: found.number,
    items,
    total: found.order.total(),
    customer: account.name_of(db, found.customer_id),
    institution: found.order.institution,
    placed_at: found.order.placed_at,
    stage: order_stage(items.map(item => item.stage)),
    is_urgent: found.order.is_urgent and found.order.is_open(),
  }
}

// `places` has one for each cast that the item is still owed.
fn summarize_item(db: State, key: ItemKey, item: Item, places: [Place]) -> ItemSummary {
  bone = access.specimen(db, key.bone_id).bone
  ItemSummary {
    item: key,
    bone: bone.name,
    shape: bone.shape,
    quantity: item.quantity,
    unit_price: item.unit_price,
    charged: item.charged(),
    total: item.total(),
    stage: item_stage(item, places),
    sent: item.sent.size,
    made: places.count(place => place is :made(_)),
    booked: places.count(place => place is :booked(_)),
    waiting: places.count(place => place is :waiting),
  }
}

fn item_stage(item: Item, places: [Place]) -> Stage {
  if item.is_canceled { return :canceled }
  if not item.is_open() { return :sent }
  if places.has(:waiting) { return :waiting }
  if places.all(place => place is :made(_)) { :ready } else { :booked }
}

// An order is as far along as its least advanced item, and is only canceled if they all are.
fn order_stage(items: [Stage]) -> Stage {
  [Stage.waiting, :booked, :ready, :sent].first_where(stage => items.has(stage)) else :canceled
}

// The item's casts that are made, then those that are booked, and then those that wait.
fn progress(line: Line, order: Int, quality: Quality) -> List<Progress> {
  var casts = line.made_for(order, quality).map(cast => Progress.made(cast.mold, cast.number))
  for mold in line.molds_in_use() {
    for ahead, slot in line.sequence(mold) {
      if slot.request_id is some(id) and line.requests[id].is_for(order, quality) {
        casts.push(:booked(mold, slot.number, ahead))
      }
    }
  }

  for ahead, request in line.waiting(quality) {
    if request.order == order { casts.push(:waiting(ahead)) }
  }

  casts
}
