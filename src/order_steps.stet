// Taking an order's change to each of its bones' lines in turn.
part of orders

// Study items take their places first.
fn book(edit db: State, edit tx: Tx, number: Int, order: Order) {
  claim if succeeds {
    only_adds(old db, db) and ledger.has_booked(old db, db, number, order, order.items.keys())
  }

  keys = order.items.keys().sorted_by(key => key.quality is :display)
  for at, key in keys {
    invariant only_adds(old db, db)
    invariant ledger.has_booked(old db, db, number, order, keys[..at])

    spec so_far = db
    var line = access.line(db, key.bone_id)
    line.add_item(number, key.quality, order.items[key].quantity)
    history.save_line(edit db, edit tx, key.bone_id, line)
    proof adding_goes_on(old db, so_far, db, key.bone_id)
    proof ledger.booking_goes_on(old db, so_far, db, number, order, keys, at)
  }
}

// Gives the order's mark to all of its requests.
fn mark_lines(edit db: State, edit tx: Tx, number: Int, order: Order) {
  claim if succeeds {
    only_marks(old db, db, number) and identical(db.orders, old db.orders)
  }

  claim if succeeds {
    every key, _ in order.items { line_of(db, key.bone_id).has_mark(number, order.is_urgent) }
  }

  keys = order.items.keys()
  for at, key in keys {
    invariant only_marks(old db, db, number) and identical(db.orders, old db.orders)
    invariant every done in keys[..at] {
      line_of(db, done.bone_id).has_mark(number, order.is_urgent)
    }

    spec so_far = db
    var line = access.line(db, key.bone_id)
    line.set_urgent(number, order.is_urgent)
    history.save_line(edit db, edit tx, key.bone_id, line)
    proof marking_goes_on(old db, so_far, db, number, key.bone_id)
  }
}

// Returns what's in the parcel.
fn send_made(edit db: State, edit tx: Tx, edit found: FoundOrder) -> List<Mention> {
  proved require found.is_saved_in(db)
  claim if succeeds {
    winds_down(old db, db, old found, found) and only_sends(old db, db, old found, found)
  }

  var parcel = List<Mention>()
  keys = found.order.open_items()
  for at, key in keys {
    invariant winds_down(old db, db, old found, found) and only_sends(old db, db, old found, found)
    invariant every later in at..keys.size { found.order.has_open(keys[later]) }

    spec (so_far, was) = (db, found)
    count = send_item(edit db, edit tx, edit found, key)
    proof winding_down_goes_on(old db, so_far, db, old found, was, found)
    proof sending_goes_on(old db, so_far, db, old found, was, found)
    if count > 0 { parcel.push(history.mention(db, key, count)) }
  }

  parcel
}

// Returns how many casts were sent.
fn send_item(edit db: State, edit tx: Tx, edit found: FoundOrder, key: ItemKey) -> Size {
  proved require found.is_saved_in(db) and found.order.has_open(key)
  claim if succeeds {
    winds_down(old db, db, old found, found) and only_sends(old db, db, old found, found)
  }

  claim every other: ItemKey {
    other == key or identical(found.order.items.get(other), (old found).order.items.get(other))
  }

  var line = access.line(db, key.bone_id)
  casts = line.send_item(found.number, key.quality)
  found.order.items[key].add_parcel(casts)
  save(edit db, edit tx, found, key.bone_id, line)
  proof ledger.sending_keeps_balance(old db, db, found.number, found.order, key, casts)
  casts.size
}

// A bone's two items go together, or the second could be told of a place that the first had freed.
fn cancel_items(edit db: State, edit tx: Tx, edit found: FoundOrder, keys: [ItemKey]) {
  proved require found.is_saved_in(db) and every key in keys { found.order.has_open(key) }
  claim if succeeds {
    winds_down(old db, db, old found, found) and only_cancels(old db, db, old found, found)
  }

  bone_ids = Set.of(keys.map(key => key.bone_id))
  for bone_id in bone_ids {
    invariant winds_down(old db, db, old found, found)
      and only_cancels(old db, db, old found, found)
    invariant every key in keys { not _rest.has(key.bone_id) or found.order.has_open(key) }

    spec (so_far, was) = (db, found)
    qualities = Quality.all.filter(quality => keys.has(ItemKey { bone_id, quality }))
    cancel_bone(edit db, edit tx, edit found, bone_id, qualities)
    proof winding_down_goes_on(old db, so_far, db, old found, was, found)
    proof canceling_goes_on(old db, so_far, db, old found, was, found)
  }
}

fn cancel_bone(
  edit db: State,
  edit tx: Tx,
  edit found: FoundOrder,
  bone_id: Text,
  qualities: [Quality],
) {
  proved require found.is_saved_in(db)
  proved require every quality in qualities { found.order.has_open(ItemKey { bone_id, quality }) }
  claim if succeeds {
    winds_down(old db, db, old found, found) and only_cancels(old db, db, old found, found)
  }

  claim if succeeds {
    found.order.has_canceled(bone_id, qualities, (old found).order)
  }

  var line = access.line(db, bone_id)
  line.cancel_items(found.number, qualities)
  found.order.cancel(bone_id, qualities)
  save(edit db, edit tx, found, bone_id, line)
  proof ledger.canceling_keeps_balance(old db, db, found.number, found.order, bone_id, qualities)
}

fn save(edit db: State, edit tx: Tx, found: FoundOrder, bone_id: Str, line: Line) {
  claim found.is_saved_in(db) and db.orders.differs_only_at(old db.orders, found.number)
  claim history.saves_only(old db, db, bone_id, line)

  db.orders.put(found.number, seal(found.customer_id, found.order))
  history.save_line(edit db, edit tx, bone_id, line)
}
