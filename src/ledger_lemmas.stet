// Why each change to an order keeps the balance. None of this runs. A change to a line alone can
// use the first, if its method claims `owes_the_same_as` and `honors_casts_of`.
part of ledger

pub proof fn casting_keeps_balance(before: State, after: State, bone_id: Text) {
  spec (earlier, later) = (line_of(before, bone_id), line_of(after, bone_id))

  require identical(after.orders, before.orders)
    and after.lines.differs_only_at(before.lines, bone_id)
  require later.owes_the_same_as(earlier) and later.honors_casts_of(earlier)

  claim if is_balanced(before) { is_balanced(after) }

  if not is_balanced(before) { return }
  prove items_match_lines(after)
  prove requests_match_items(after)
  prove no_cast_is_sent_twice(after)
}

pub proof fn placing_keeps_balance(before: State, after: State, number: Int, order: Order) {
  require order_at(before, number) is none and saves_order(before, after, number, order)
  require every _, item in order.items { item.sent.is_empty() and not item.is_canceled }
  require not order.is_urgent
  require has_booked(before, after, number, order, order.items.keys())

  claim if is_balanced(before) { is_balanced(after) }

  if not is_balanced(before) { return }
  prove items_match_lines(after)
  prove requests_match_items(after)
  prove no_cast_is_sent_twice(after)
}

// The lines have gained requests for these of the order's items, and no others.
pub spec fn has_booked(
  before: State,
  after: State,
  number: Int,
  order: Order,
  keys: [ItemKey],
) -> Bool {
  every bone_id: Text {
    (earlier, later) = (line_of(before, bone_id), line_of(after, bone_id))
    later.honors_casts_of(earlier)
      and (every id, request in later.requests {
        earlier.requests.get(id) == request
          or (request.order == number
            and not request.is_urgent
            and order.items.has(ItemKey { bone_id, quality: request.quality }))
      })
      and every other: Int {
        every quality: Quality {
          key = ItemKey { bone_id, quality }
          later.owed_to(other, quality)
            == earlier.owed_to(other, quality)
              + if other == number and keys.has(key) {
                order.items.get(key)?.quantity else 0
              } else {
                0
              }
        }
      }
  }
}

// One more item has been booked.
pub proof fn booking_goes_on(
  first: State,
  second: State,
  third: State,
  number: Int,
  order: Order,
  keys: [ItemKey],
  at: Size,
) {
  require at < keys.size and order.items.has(keys[at]) and not keys[..at].has(keys[at])

  spec key = keys[at]
  spec (earlier, later) = (line_of(second, key.bone_id), line_of(third, key.bone_id))

  require has_booked(first, second, number, order, keys[..at])
  require third.lines.differs_only_at(second.lines, key.bone_id)
  require later.adds_requests_to(earlier, number, key.quality, order.items[key].quantity)
  require later.honors_casts_of(earlier)

  claim has_booked(first, third, number, order, keys[..at + 1])
}

pub proof fn marking_keeps_balance(before: State, after: State, number: Int, order: Order) {
  require order_at(before, number) is some(was) and identical(order.items, was.items)
  require saves_order(before, after, number, order)
  require every bone_id: Text {
    line_of(after, bone_id).only_marks(number, line_of(before, bone_id))
  }

  require every key, _ in order.items {
    line_of(after, key.bone_id).has_mark(number, order.is_urgent)
  }

  claim if is_balanced(before) { is_balanced(after) }

  if not is_balanced(before) { return }
  prove items_match_lines(after)
  prove requests_match_items(after)
  prove no_cast_is_sent_twice(after)
}

pub proof fn sending_keeps_balance(
  before: State,
  after: State,
  number: Int,
  order: Order,
  key: ItemKey,
  parcel: [Cast],
) {
  spec (earlier, later) = (line_of(before, key.bone_id), line_of(after, key.bone_id))

  require item_at(before, number, key) is some(was)
    and was.is_open()
    and order.items.get(key) is some(now)
    and identical(now, Item { ..was, sent: now.sent })
    and now.sent == was.sent + parcel
  require every other: ItemKey {
    other == key or identical(order.items.get(other), item_at(before, number, other))
  }

  require order_at(before, number)?.is_urgent == order.is_urgent
  require saves_order(before, after, number, order)
    and after.lines.differs_only_at(before.lines, key.bone_id)
  require later.has_sent(parcel, number, key.quality, earlier)

  claim if is_balanced(before) { is_balanced(after) }

  if not is_balanced(before) { return }
  prove every cast in parcel {
    earlier.is_fit_for(cast, key.quality) and earlier.has_cast(cast)
  }

  prove every cast in parcel {
    not later.has_cast(cast) and parcel.count(it => it == cast) == 1
  }

  prove matches(order.items[key], number, key.quality, later)
  prove items_match_lines(after)
  prove requests_match_items(after)
  prove no_cast_is_sent_twice(after)
}

pub proof fn canceling_keeps_balance(
  before: State,
  after: State,
  number: Int,
  order: Order,
  bone_id: Text,
  qualities: [Quality],
) {
  spec (earlier, later) = (line_of(before, bone_id), line_of(after, bone_id))

  require order_at(before, number) is some(was) and order.has_canceled(bone_id, qualities, was)
  require saves_order(before, after, number, order)
    and after.lines.differs_only_at(before.lines, bone_id)
  require later.has_canceled(number, qualities, earlier)

  claim if is_balanced(before) { is_balanced(after) }

  if not is_balanced(before) { return }
  prove items_match_lines(after)
  prove requests_match_items(after)
  prove no_cast_is_sent_twice(after)
}

// The change saved this order, and no other.
spec fn saves_order(before: State, after: State, number: Int, order: Order) -> Bool {
  identical(order_at(after, number), some(order))
    and after.orders.differs_only_at(before.orders, number)
}
