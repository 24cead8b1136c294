// What the steps of a change to an order add up to, which is all that the proofs of `State.rules`
// know of them. None of this runs.
part of orders

// These are the basket's items and no others, each at its bone's price.
spec fn is_priced_from(items: Map<ItemKey, Item>, basket: Basket, db: State) -> Bool {
  (every key, _ in basket.items { items.has(key) }) and every key, item in items {
    basket.items.get(key) == item.quantity
      and db.specimens.row(key.bone_id)?.bone.price(key.quality) == item.unit_price
      and item.sent.is_empty()
      and not item.is_canceled
  }
}

// The lines may have gained requests, and are otherwise as they were.
spec fn only_adds(before: State, after: State) -> Bool {
  identical(after.orders, before.orders)
    and history.keeps_other_tables(before, after)
    and keeps_lines_served(before, after)
    and every bone_id: Text {
      (earlier, later) = (line_of(before, bone_id), line_of(after, bone_id))
      later.only_adds_to(earlier) and later.has_same_casts_as(earlier)
    }
}

// On the lines, nothing differs but that order's marks.
spec fn only_marks(before: State, after: State, number: Int) -> Bool {
  history.keeps_other_tables(before, after)
    and keeps_lines_served(before, after)
    and every bone_id: Text {
      line_of(after, bone_id).only_marks(number, line_of(before, bone_id))
    }
}

// The one order has had casts sent or canceled, and nobody else is any worse off.
spec fn winds_down(before: State, after: State, was: FoundOrder, now: FoundOrder) -> Bool {
  (now.number, now.customer_id, now.order.sending, now.order.is_urgent)
      == (was.number, was.customer_id, was.order.sending, was.order.is_urgent)
    and was.order.can_become(now.order)
    and now.is_saved_in(after)
    and after.orders.differs_only_at(before.orders, was.number)
    and history.keeps_other_tables(before, after)
    and keeps_lines_served(before, after)
    and (not is_balanced(before) or is_balanced(after))
    and every bone_id: Text {
      (earlier, later) = (line_of(before, bone_id), line_of(after, bone_id))
      later.spares_all_but(was.number, earlier) and later.has_no_new_requests(earlier)
    }
}

// Each cast that has been sent was made for that item, and every other request is where it was.
spec fn only_sends(before: State, after: State, was: FoundOrder, now: FoundOrder) -> Bool {
  rules.sends_what_was_made(before, was.number, was.order, now.order) and every bone_id: Text {
    (earlier, later) = (line_of(before, bone_id), line_of(after, bone_id))
    (every id, request in later.requests { earlier.requests.get(id) == request })
      and every id, request in earlier.requests {
        later.requests.has(id) or now.order.settles(bone_id, request)
      }
  }
}

// No cast has been sent or has left the site, and only a canceled item has lost its requests.
spec fn only_cancels(before: State, after: State, was: FoundOrder, now: FoundOrder) -> Bool {
  now.order.has_sent_nothing_since(was.order) and every bone_id: Text {
    (earlier, later) = (line_of(before, bone_id), line_of(after, bone_id))
    later.has_same_casts_as(earlier) and every id, request in earlier.requests {
      later.requests.has(id)
        or now.order.items.get(ItemKey { bone_id, quality: request.quality })?.is_canceled == true
    }
  }
}

// No line has been removed, and none has begun to keep anyone waiting needlessly.
spec fn keeps_lines_served(before: State, after: State) -> Bool {
  every bone_id: Text {
    (before.lines.row(bone_id) is none or after.lines.row(bone_id) is not none)
      and (line_of(after, bone_id).has_no_needless_wait()
        or not line_of(before, bone_id).has_no_needless_wait())
  }
}

// ## One more step

proof fn adding_goes_on(first: State, second: State, third: State, bone_id: Text) {
  spec (earlier, later) = (line_of(second, bone_id), line_of(third, bone_id))

  require only_adds(first, second)
  require history.saves_only(second, third, bone_id, later)
    and identical(third.orders, second.orders)
  require later.only_adds_to(earlier) and later.has_same_casts_as(earlier)
  require later.has_no_needless_wait() or not earlier.has_no_needless_wait()

  claim only_adds(first, third)
}

proof fn marking_goes_on(first: State, second: State, third: State, number: Int, bone_id: Text) {
  spec (earlier, later) = (line_of(second, bone_id), line_of(third, bone_id))

  require only_marks(first, second, number)
  require history.saves_only(second, third, bone_id, later) and later.only_marks(number, earlier)
  require later.has_no_needless_wait() or not earlier.has_no_needless_wait()

  claim only_marks(first, third, number)
}

proof fn winding_down_goes_on(
  first: State,
  second: State,
  third: State,
  was: FoundOrder,
  then: FoundOrder,
  now: FoundOrder,
) {
  require winds_down(first, second, was, then) and winds_down(second, third, then, now)
  claim winds_down(first, third, was, now)
}

proof fn sending_goes_on(
  first: State,
  second: State,
  third: State,
  was: FoundOrder,
  then: FoundOrder,
  now: FoundOrder,
) {
  require only_sends(first, second, was, then) and only_sends(second, third, then, now)
  require then.number == was.number and then.order.can_become(now.order)
  claim only_sends(first, third, was, now)

  prove every bone_id: Text {
    every request: Request {
      if then.order.settles(bone_id, request) { now.order.settles(bone_id, request) }
    }
  }
}

proof fn canceling_goes_on(
  first: State,
  second: State,
  third: State,
  was: FoundOrder,
  then: FoundOrder,
  now: FoundOrder,
) {
  require only_cancels(first, second, was, then) and only_cancels(second, third, then, now)
  require winds_down(first, second, was, then) and then.order.can_become(now.order)
  claim only_cancels(first, third, was, now)
}
