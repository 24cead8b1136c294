// Placing orders, marking them as urgent, sending them and canceling them.
part order_lemmas
part order_steps

import calls { Seen }
import server/backend { Staff, Tx, User }
import ../share/bone { Quality }
import ../share/happening { Happening, Mention }
import ../share/item_words
import ../share/order_limits { max_daily_items, max_open_items }
import ../share/ordering { Checkout, ItemKey, Note }
import ./access { FoundOrder }
import ./basket { Quote, QuotedItem }
import ./casting/line { Line, Request }
import ./history
import ./ledger { is_balanced, line_of }
import ./order { Item, Order, seal }
import ./order_mail
import ./rules
import ./state { Basket, State }
import ./tracking { Standing }

const first_number = 1001

// Orders all that's in the basket, and returns the order's number. A refusal saves nothing.
export mutation place(
  user: User,
  edit db: State,
  edit tx: Tx,
  seen: Seen<Quote>,
  checkout: Checkout,
) -> Int {
  // The order has all that was in the basket and no more, at today's prices.
  claim if succeeds {
    ledger.order_at(db, result) is some(placed)
      and (old db).baskets.row(user.id) is some(stored)
      and access.open(user, stored) is some(was)
      and is_priced_from(placed.items, was, old db)
  }

  (basket, shown) = (access.basket(db, user), seen.value.items)
  if basket.items.is_empty() { fail calls.invalid("Your basket is empty.") }
  if shown.map(it => (it.item, it.quantity))
      != basket.items.map((key, quantity) => (key, quantity)) {
    fail calls.invalid("Your basket has changed since you looked. Check it and order again.")
  }

  check_limits(db, user, tx.now, basket.items.size)

  number = first_number + db.orders.size()
  order = Order {
    items: priced(db, basket),
    institution: checkout.institution,
    address: checkout.address,
    note: checkout.note,
    email: tx.members.get(user.id)?.name else panic("a customer has an account"),
    placed_at: tx.now,
    sending: checkout.sending,
  }

  // It's booked before any objection is looked for, since that's the sure way to learn how many of
  // its casts would wait, where one item can take another's room. A refusal undoes the booking.
  db.orders.insert(number, seal(tx.user_id, order))
  book(edit db, edit tx, number, order)
  proof ledger.placing_keeps_balance(old db, db, number, order)

  objections = shown.filter_map(it => objection(db, number, it))
  if not objections.is_empty() {
    fail calls.invalid(
      "{objections.join(" ")} Nothing was ordered. Check your basket and order again."
    )
  }

  confirm(edit db, edit tx, number, order)
  db.baskets.remove(tx.user_id)
  number
}

fn priced(db: State, basket: Basket) -> Map<ItemKey, Item> {
  claim if succeeds { is_priced_from(result, basket, db) }

  var items = Map<ItemKey, Item>()
  for key, quantity in basket.items {
    items[key] = Item {
      quantity,
      unit_price: access.specimen(db, key.bone_id).bone.price(key.quality),
    }
  }

  items
}

fn count_waiting(db: State, number: Int, key: ItemKey) -> Int {
  access.line(db, key.bone_id).places_of(number, key.quality).count(place => place is :waiting)
}

// Why an item that has been given its places can't be ordered as it was shown.
fn objection(db: State, number: Int, shown: QuotedItem) -> Text? {
  bone = access.specimen(db, shown.item.bone_id).bone
  name = name_of(db, shown.item)
  if not bone.is_on_sale { return "{name} has been taken off sale." }
  if bone != shown.bone { return "The price or details of {name} have changed." }
  waiting = count_waiting(db, number, shown.item)
  if waiting <= shown.waiting { return none }
  "Fewer casts of {name} are left than when you looked, so {waiting} of yours would wait for a new mold."
}

fn name_of(db: State, key: ItemKey) -> Text {
  item_words.in_sentence(access.specimen(db, key.bone_id).bone.name, key.quality)
}

// Begins the order's history, and mails that to the customer with the total.
fn confirm(edit db: State, edit tx: Tx, number: Int, order: Order) {
  claim identical(db, State { ..old db, history: db.history }) and history.only_grows(old db, db)

  items = order.items.map(
    (key, item) => history.mention(db, key, item.quantity, count_waiting(db, number, key))
  )
  waiting = items.sum(it => it.waiting)
  placed = Happening.placed(items.sum(it => it.count) - waiting, waiting)
  history.add(edit db, edit tx, number, placed, items)
  order_mail.tell(edit tx, tx.user_id, number, "{placed.describe(items)}\nTotal: ${order.total()}")
}

fn check_limits(db: State, user: User, now: Moment, new_items: Size) {
  open = db.orders.sum_by(it => it.open_items, user.id)
  if open + new_items > max_open_items {
    fail calls.invalid(
      "You have {open} items open, and may have {max_open_items} at most. Please wait until some are sent."
    )
  }

  placed = db.placed_in_last_day(user.id, now)
  if placed + new_items > max_daily_items {
    fail calls.invalid(
      "You've ordered {placed} items in a day, and may order {max_daily_items} at most. Please try again tomorrow."
    )
  }
}

// Marks the order as urgent, or takes the mark off.
export mutation set_urgent(
  staff: Staff,
  edit db: State,
  edit tx: Tx,
  number: Int,
  is_urgent: Bool,
) {
  // It's an open order. No order changes in any other way, so each costs what it did.
  claim if succeeds {
    ledger.order_at(old db, number) is some(was)
      and was.is_open()
      and identical(ledger.order_at(db, number), some(Order { ..was, is_urgent }))
      and db.orders.row(number)?.owner == (old db).orders.row(number)?.owner
      and db.orders.differs_only_at(old db.orders, number)
  }

  // Everyone is owed what they were, and keeps their made casts and their molds.
  claim if succeeds { only_marks(old db, db, number) }
  claim if succeeds and is_balanced(old db) { is_balanced(db) }

  var found = open_order(db, User.of_staff(staff), number)
  if found.order.is_urgent == is_urgent {
    fail calls.invalid(
      if is_urgent { "This order is already urgent." } else { "This order isn't urgent." }
    )
  }

  found.order.is_urgent = is_urgent
  mark_lines(edit db, edit tx, number, found.order)
  db.orders.put(number, seal(found.customer_id, found.order))
  history.add(edit db, edit tx, number, :marked(is_urgent), [])
  proof ledger.marking_keeps_balance(old db, db, number, found.order)
}

// Sends whichever of the order's casts have been made, in one parcel.
export mutation send(staff: Staff, edit db: State, edit tx: Tx, seen: Seen<Standing>, note: Note) {
  var found = open_order(db, User.of_staff(staff), seen.value.number)
  check_standing(db, found, none, seen)
  parcel = send_made(edit db, edit tx, edit found)
  if found.order.sending is :together and found.order.is_open() {
    unmade = found.order.open_items().map(key => name_of(db, key)).join(", ")
    fail calls.invalid("This order is to be sent together, and is held up by {unmade}.")
  }

  if parcel.is_empty() {
    fail calls.invalid("None of this order's casts is ready to send.")
  }

  history.add(edit db, edit tx, found.number, :sent(parcel.sum(it => it.count), note), parcel)
}

// There's no way back to sending it together.
export mutation switch_to_as_made(user: User, edit db: State, edit tx: Tx, number: Int) {
  var found = open_order(db, user, number)
  if found.order.sending is :as_made {
    fail calls.invalid("This order's casts are already sent as they're made.")
  }

  found.order.sending = :as_made
  db.orders.put(number, seal(found.customer_id, found.order))
  history.add(edit db, edit tx, number, :switched(found.customer_id != user.id), [])
}

// Cancels the item that was seen, or else all of the order that's still open.
export mutation cancel(
  user: User,
  edit db: State,
  edit tx: Tx,
  seen: Seen<Standing>,
  reason: Note,
) {
  var found = open_order(db, user, seen.value.number)
  only = seen.value.item
  keys = found.order.open_items().filter(key => only is none or only == key)
  if keys.is_empty() {
    fail calls.invalid("That item has already been sent or canceled.")
  }

  check_standing(db, found, only, seen)

  by_staff = found.customer_id != user.id
  if by_staff and reason.is_blank() {
    fail calls.invalid("Tell the customer why.", field: "reason")
  }

  unsent = keys.map(key => history.mention(db, key, found.order.items[key].unsent()))
  canceled: Happening = if only is none {
    :canceled(by_staff, reason)
  } else {
    :item_canceled(by_staff, reason)
  }

  history.add(edit db, edit tx, found.number, canceled, unsent)
  cancel_items(edit db, edit tx, edit found, keys)
}

fn open_order(db: State, user: User, number: Int) -> FoundOrder {
  claim if succeeds { result.is_saved_in(db) and result.order.is_open() }
  claim if succeeds { result.customer_id == user.id or access.is_staff(user) }

  found = access.order(db, user, number)
  if not found.order.is_open() {
    fail calls.invalid("This order has already been sent or canceled.")
  }

  found
}

fn check_standing(db: State, found: FoundOrder, only: ItemKey?, seen: Seen<Standing>) {
  seen.check_unchanged(
    tracking.standing(db, found, only),
    "This order has changed. Check it and try again.",
  )
}
