// Why each change to an order keeps the balance. None of this runs. A change to a line alone needs
// no lemma, if its method claims `owes_the_same_as` and `honors_casts_of`.
part of ledger

pub proof fn placing_keeps_balance(before: State, after: State, number: Int, order: Order) {
  spec (earlier, later) = (line_of(before, order.bone_id), line_of(after, order.bone_id))

  require order_at(before, number) is none and order.sent.is_empty() and not order.is_canceled
  require saves_only(before, after, number, order)
  require later.adds_requests_to(earlier, number, order.wanted.quality, order.wanted.quantity)
  require later.honors_casts_of(earlier)

  claim if is_balanced(before) { is_balanced(after) }

  if not is_balanced(before) { return }
  prove earlier.owed_to(number, order.wanted.quality) == 0
  prove orders_match_lines(after)
  prove requests_match_orders(after)
  prove no_cast_is_sent_twice(after)
}

pub proof fn sending_keeps_balance(
  before: State,
  after: State,
  number: Int,
  order: Order,
  parcel: [Cast],
) {
  spec (earlier, later) = (line_of(before, order.bone_id), line_of(after, order.bone_id))

  require order_at(before, number) is some(was)
    and was.is_open()
    and identical(order, Order { ..was, sent: order.sent })
    and order.sent == was.sent + parcel
  require saves_only(before, after, number, order)
    and later.has_sent(parcel, number, order.wanted.quality, earlier)

  claim if is_balanced(before) { is_balanced(after) }

  if not is_balanced(before) { return }
  prove every cast in parcel {
    earlier.is_fit_for(cast, order.wanted.quality) and earlier.has_cast(cast)
  }

  prove every cast in parcel {
    not later.has_cast(cast) and parcel.count(it => it == cast) == 1
  }

  prove matches(order, number, later)
  prove orders_match_lines(after)
  prove requests_match_orders(after)
  prove no_cast_is_sent_twice(after)
}

pub proof fn canceling_keeps_balance(before: State, after: State, number: Int, order: Order) {
  spec (earlier, later) = (line_of(before, order.bone_id), line_of(after, order.bone_id))

  require order_at(before, number) is some(was)
    and identical(order, Order { ..was, is_canceled: true })
  require saves_only(before, after, number, order)
    and later.has_canceled(number, [order.wanted.quality], earlier)

  claim if is_balanced(before) { is_balanced(after) }

  if not is_balanced(before) { return }
  prove orders_match_lines(after)
  prove requests_match_orders(after)
  prove no_cast_is_sent_twice(after)
}

// The change saved this order and its bone's line, and no other.
spec fn saves_only(before: State, after: State, number: Int, order: Order) -> Bool {
  identical(order_at(after, number), some(order))
    and after.orders.differs_only_at(before.orders, number)
    and after.lines.differs_only_at(before.lines, order.bone_id)
}
