// Placing orders and closing them.
import calls { Seen }
import server/backend { Staff, Tx, User }
import ../share/bone { Bone, Quality }
import ../share/happening { Mention }
import ../share/ordering { ItemKey, Note, Wanted }
import ./access { FoundOrder }
import ./casting/line { Line }
import ./history
import ./ledger
import ./order { Item, Order, max_daily_items, seal }
import ./state { State }
import ./tracking { Standing }

const first_number = 1001

// This bounds how long one account can make a line. It can still book a whole mold (NOTES.md).
const max_open_items = 40

// Returns the order's number. `expected_to_wait` is how many of the casts the customer was told
// would wait for a new mold.
export mutation place(
  user: User,
  edit db: State,
  edit tx: Tx,
  bone_id: Text,
  seen: Seen<Bone>,
  expected_to_wait: Int,
  wanted: Wanted,
) -> Int {
  bone = access.specimen(db, bone_id).bone
  if not bone.is_on_sale { fail calls.invalid("This bone has been taken off sale.") }
  seen.check_unchanged(
    bone,
    "This bone's price or details have changed. Check them and order again.",
  )
  check_limits(db, user, tx.now, 1)

  var line = access.line(db, bone_id)
  number = first_number + db.orders.size()
  line.add_order(number, wanted.quality, wanted.quantity)
  waiting = line.places_of(number).count(place => place is :waiting)
  check_wait(waiting, expected_to_wait)

  email = tx.members.get(user.id)?.name else panic("a customer has an account")
  item = Item { quantity: wanted.quantity, unit_price: bone.price(wanted.quality) }
  order = Order {
    items: Map.of_pairs([(ItemKey { bone_id, quality: wanted.quality }, item)]),
    institution: wanted.institution,
    address: wanted.address,
    note: wanted.note,
    email,
    placed_at: tx.now,
  }

  db.orders.insert(number, seal(tx.user_id, order))
  history.add(edit db, edit tx, number, :placed(wanted.quantity - waiting, waiting), [
    history.mention(db, ItemKey { bone_id, quality: wanted.quality }, wanted.quantity, waiting),
  ])
  history.save_line(edit db, edit tx, bone_id, line)
  proof ledger.placing_keeps_balance(old db, db, number, order)
  number
}

fn check_limits(db: State, user: User, now: Moment, new_items: Size) {
  open = db.orders.sum_by(it => it.open_items, user.id)
  if open + new_items > max_open_items {
    fail calls.invalid(
      "You have {open} items open, and may have {max_open_items} at most. Please wait until some are sent."
    )
  }

  placed = db.placed_in_last_day(user.id, now)
  if placed + new_items > max_daily_items {
    fail calls.invalid(
      "You've ordered {placed} items in a day, and may order {max_daily_items} at most. Please try again tomorrow."
    )
  }
}

fn check_wait(waiting: Int, expected_to_wait: Int) {
  if waiting > expected_to_wait {
    fail calls.invalid(
      "Fewer casts are left than when you looked, so {waiting} of yours would wait for a new mold. Nothing was ordered. Order again if that suits you."
    )
  }
}

// Sends whichever of the order's casts have been made, in one parcel.
export mutation send(staff: Staff, edit db: State, edit tx: Tx, seen: Seen<Standing>, note: Note) {
  var found = open_order(db, User.of_staff(staff), seen)
  var parcel = List<Mention>()
  for key in found.order.open_items() {
    count = send_item(edit db, edit tx, edit found, key)
    if count > 0 { parcel.push(history.mention(db, key, count)) }
  }

  if parcel.is_empty() {
    fail calls.invalid("None of this order's casts is ready to send.")
  }

  history.add(edit db, edit tx, found.number, :sent(parcel.sum(it => it.count), note), parcel)
}

// Returns how many casts were sent.
fn send_item(edit db: State, edit tx: Tx, edit found: FoundOrder, key: ItemKey) -> Size {
  var line = access.line(db, key.bone_id)
  casts = line.send(found.number, key.quality)
  found.order.items[key].add_parcel(casts)
  save(edit db, edit tx, found, key.bone_id, line)
  proof ledger.sending_keeps_balance(old db, db, found.number, found.order, key, casts)
  casts.size
}

export mutation cancel(
  user: User,
  edit db: State,
  edit tx: Tx,
  seen: Seen<Standing>,
  reason: Note,
) {
  var found = open_order(db, user, seen)
  by_staff = found.customer_id != user.id
  if by_staff and reason.is_blank() {
    fail calls.invalid("Tell the customer why.", field: "reason")
  }

  keys = found.order.open_items()
  unsent = keys.map(key => history.mention(db, key, found.order.items[key].unsent()))
  history.add(edit db, edit tx, found.number, :canceled(by_staff, reason), unsent)
  for bone_id in Set.of(keys.map(key => key.bone_id)) {
    qualities = Quality.all.filter(quality => keys.has(ItemKey { bone_id, quality }))
    cancel_bone(edit db, edit tx, edit found, bone_id, qualities)
  }
}

fn cancel_bone(
  edit db: State,
  edit tx: Tx,
  edit found: FoundOrder,
  bone_id: Text,
  qualities: [Quality],
) {
  var line = access.line(db, bone_id)
  line.cancel(found.number, qualities: qualities)
  found.order.cancel(bone_id, qualities)
  save(edit db, edit tx, found, bone_id, line)
  proof ledger.canceling_keeps_balance(old db, db, found.number, found.order, bone_id, qualities)
}

fn open_order(db: State, user: User, seen: Seen<Standing>) -> FoundOrder {
  claim if succeeds { result.is_saved_in(db) and result.order.is_open() }
  claim if succeeds { result.customer_id == user.id or access.is_staff(user) }

  found = access.order(db, user, seen.value.number)
  if not found.order.is_open() {
    fail calls.invalid("This order has already been sent or canceled.")
  }

  seen.check_unchanged(
    tracking.standing(db, found),
    "This order has changed. Check it and try again.",
  )
  found
}

fn save(edit db: State, edit tx: Tx, found: FoundOrder, bone_id: Str, line: Line) {
  claim found.is_saved_in(db) and db.orders.differs_only_at(old db.orders, found.number)
  claim identical(db.lines.row(bone_id), some(line))
  claim db.lines.differs_only_at(old db.lines, bone_id) and history.only_grows(old db, db)

  db.orders.put(found.number, seal(found.customer_id, found.order))
  history.save_line(edit db, edit tx, bone_id, line)
}
