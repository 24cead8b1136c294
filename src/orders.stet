// Placing orders, sending them and canceling them.
import calls { Seen }
import server/backend { Staff, Tx, User }
import ../share/bone { Quality }
import ../share/happening { Happening, Mention }
import ../share/ordering { Checkout, ItemKey, Note }
import ./access { FoundOrder }
import ./basket { Quote, QuotedItem }
import ./casting/line { Line }
import ./history
import ./ledger
import ./order { Item, Order, max_daily_items, seal }
import ./order_mail
import ./state { Basket, State }
import ./tracking { Standing }

const first_number = 1001

// This bounds how long one account can make a line. It can still book a whole mold (NOTES.md).
const max_open_items = 40

// Orders all that's in the basket, and returns the order's number. A refusal saves nothing.
export mutation place(
  user: User,
  edit db: State,
  edit tx: Tx,
  seen: Seen<Quote>,
  checkout: Checkout,
) -> Int {
  (basket, shown) = (access.basket(db, user), seen.value.items)
  if basket.items.is_empty() { fail calls.invalid("Your basket is empty.") }
  if shown.map(it => (it.item, it.quantity))
      != basket.items.map((key, quantity) => (key, quantity)) {
    fail calls.invalid("Your basket has changed since you looked. Check it and order again.")
  }

  check_limits(db, user, tx.now, basket.items.size)

  number = first_number + db.orders.size()
  order = Order {
    items: priced(db, basket),
    institution: checkout.institution,
    address: checkout.address,
    note: checkout.note,
    email: tx.members.get(user.id)?.name else panic("a customer has an account"),
    placed_at: tx.now,
    sending: checkout.sending,
  }

  db.orders.insert(number, seal(tx.user_id, order))
  book(edit db, edit tx, number, order)
  proof ledger.placing_keeps_balance(old db, db, number, order)

  objections = shown.filter_map(it => objection(db, number, it))
  if not objections.is_empty() {
    fail calls.invalid(
      "{objections.join(" ")} Nothing was ordered. Check your basket and order again."
    )
  }

  confirm(edit db, edit tx, number, order)
  db.baskets.remove(tx.user_id)
  number
}

fn priced(db: State, basket: Basket) -> Map<ItemKey, Item> {
  var items = Map<ItemKey, Item>()
  for key, quantity in basket.items {
    items[key] = Item {
      quantity,
      unit_price: access.specimen(db, key.bone_id).bone.price(key.quality),
    }
  }

  items
}

// Study items take their places first.
fn book(edit db: State, edit tx: Tx, number: Int, order: Order) {
  for key in order.items.keys().sorted_by(key => key.quality is :display) {
    var line = access.line(db, key.bone_id)
    line.add_order(number, key.quality, order.items[key].quantity)
    history.save_line(edit db, edit tx, key.bone_id, line)
  }
}

fn count_waiting(db: State, number: Int, key: ItemKey) -> Int {
  access.line(db, key.bone_id)
    .places_of(number, qualities: [key.quality])
    .count(place => place is :waiting)
}

// Why an item that has been given its places can't be ordered as it was shown.
fn objection(db: State, number: Int, shown: QuotedItem) -> Text? {
  bone = access.specimen(db, shown.item.bone_id).bone
  name = name_of(db, shown.item)
  if not bone.is_on_sale { return "{name} has been taken off sale." }
  if bone != shown.bone { return "The price or details of {name} have changed." }
  waiting = count_waiting(db, number, shown.item)
  if waiting <= shown.waiting { return none }
  "Fewer casts of {name} are left than when you looked, so {waiting} of yours would wait for a new mold."
}

fn name_of(db: State, key: ItemKey) -> Text {
  "{access.specimen(db, key.bone_id).bone.name} ({key.quality.name})"
}

// Begins the order's history, and mails that to the customer with the total.
fn confirm(edit db: State, edit tx: Tx, number: Int, order: Order) {
  items = order.items.map(
    (key, item) => history.mention(db, key, item.quantity, count_waiting(db, number, key))
  )
  waiting = items.sum(it => it.waiting)
  placed = Happening.placed(items.sum(it => it.count) - waiting, waiting)
  history.add(edit db, edit tx, number, placed, items)
  order_mail.tell(edit tx, tx.user_id, number, "{placed.describe(items)}\nTotal: ${order.total()}")
}

fn check_limits(db: State, user: User, now: Moment, new_items: Size) {
  open = db.orders.sum_by(it => it.open_items, user.id)
  if open + new_items > max_open_items {
    fail calls.invalid(
      "You have {open} items open, and may have {max_open_items} at most. Please wait until some are sent."
    )
  }

  placed = db.placed_in_last_day(user.id, now)
  if placed + new_items > max_daily_items {
    fail calls.invalid(
      "You've ordered {placed} items in a day, and may order {max_daily_items} at most. Please try again tomorrow."
    )
  }
}

// Sends whichever of the order's casts have been made, in one parcel.
export mutation send(staff: Staff, edit db: State, edit tx: Tx, seen: Seen<Standing>, note: Note) {
  var found = open_order(db, User.of_staff(staff), seen.value.number)
  check_standing(db, found, none, seen)
  var parcel = List<Mention>()
  for key in found.order.open_items() {
    count = send_item(edit db, edit tx, edit found, key)
    if count > 0 { parcel.push(history.mention(db, key, count)) }
  }

  if found.order.sending is :together and found.order.is_open() {
    unmade = found.order.open_items().map(key => name_of(db, key)).join(", ")
    fail calls.invalid("This order is to be sent together, and is held up by {unmade}.")
  }

  if parcel.is_empty() {
    fail calls.invalid("None of this order's casts is ready to send.")
  }

  history.add(edit db, edit tx, found.number, :sent(parcel.sum(it => it.count), note), parcel)
}

// Returns how many casts were sent.
fn send_item(edit db: State, edit tx: Tx, edit found: FoundOrder, key: ItemKey) -> Size {
  var line = access.line(db, key.bone_id)
  casts = line.send(found.number, key.quality)
  found.order.items[key].add_parcel(casts)
  save(edit db, edit tx, found, key.bone_id, line)
  proof ledger.sending_keeps_balance(old db, db, found.number, found.order, key, casts)
  casts.size
}

// There's no way back to sending it together.
export mutation switch_to_as_made(user: User, edit db: State, edit tx: Tx, number: Int) {
  var found = open_order(db, user, number)
  if found.order.sending is :as_made {
    fail calls.invalid("This order's casts are already sent as they're made.")
  }

  found.order.sending = :as_made
  db.orders.put(number, seal(found.customer_id, found.order))
  history.add(edit db, edit tx, number, :switched(found.customer_id != user.id), [])
}

// Cancels the item that was seen, or else all of the order that's still open.
export mutation cancel(
  user: User,
  edit db: State,
  edit tx: Tx,
  seen: Seen<Standing>,
  reason: Note,
) {
  var found = open_order(db, user, seen.value.number)
  only = seen.value.item
  keys = found.order.open_items().filter(key => only is none or only == key)
  if keys.is_empty() {
    fail calls.invalid("That item has already been sent or canceled.")
  }

  check_standing(db, found, only, seen)

  by_staff = found.customer_id != user.id
  if by_staff and reason.is_blank() {
    fail calls.invalid("Tell the customer why.", field: "reason")
  }

  unsent = keys.map(key => history.mention(db, key, found.order.items[key].unsent()))
  canceled: Happening = if only is none {
    :canceled(by_staff, reason)
  } else {
    :item_canceled(by_staff, reason)
  }

  history.add(edit db, edit tx, found.number, canceled, unsent)
  for bone_id in Set.of(keys.map(key => key.bone_id)) {
    qualities = Quality.all.filter(quality => keys.has(ItemKey { bone_id, quality }))
    cancel_bone(edit db, edit tx, edit found, bone_id, qualities)
  }
}

fn cancel_bone(
  edit db: State,
  edit tx: Tx,
  edit found: FoundOrder,
  bone_id: Text,
  qualities: [Quality],
) {
  var line = access.line(db, bone_id)
  line.cancel(found.number, qualities: qualities)
  found.order.cancel(bone_id, qualities)
  save(edit db, edit tx, found, bone_id, line)
  proof ledger.canceling_keeps_balance(old db, db, found.number, found.order, bone_id, qualities)
}

fn open_order(db: State, user: User, number: Int) -> FoundOrder {
  claim if succeeds { result.is_saved_in(db) and result.order.is_open() }
  claim if succeeds { result.customer_id == user.id or access.is_staff(user) }

  found = access.order(db, user, number)
  if not found.order.is_open() {
    fail calls.invalid("This order has already been sent or canceled.")
  }

  found
}

fn check_standing(db: State, found: FoundOrder, only: ItemKey?, seen: Seen<Standing>) {
  seen.check_unchanged(
    tracking.standing(db, found, only),
    "This order has changed. Check it and try again.",
  )
}

fn save(edit db: State, edit tx: Tx, found: FoundOrder, bone_id: Str, line: Line) {
  claim found.is_saved_in(db) and db.orders.differs_only_at(old db.orders, found.number)
  claim identical(db.lines.row(bone_id), some(line))
  claim db.lines.differs_only_at(old db.lines, bone_id) and history.only_grows(old db, db)

  db.orders.put(found.number, seal(found.customer_id, found.order))
  history.save_line(edit db, edit tx, bone_id, line)
}
