// The tests behind `State.rules`, in its sequence. Each is given the State before a change and
// after. The helpers' claims name an easy case, which shortens the proof for each mutation.
import ../share/order_limits { max_daily_items }
import ./casting/line { Line }
import ./order { Order, open_for_rules }
import ./state { State }

// ## Accounts

pub fn only_own_name_changes(before: State, after: State, user_id: Str) -> Bool {
  after.names.all_changes(before.names, (member_id, _, _) => member_id == user_id)
}

pub fn orders_are_paced(before: State, after: State, now: Moment) -> Bool {
  after.orders.all_changes(before.orders, (_, was, added) => {
    (none, some(stored)) = (was, added) else return true
    after.placed_in_last_day(stored.owner, now) <= max_daily_items
  })
}

pub fn only_own_basket_changes(before: State, after: State, user_id: Str) -> Bool {
  after.baskets.all_changes(before.baskets, (customer_id, _, basket) => {
    customer_id == user_id and (basket is none or basket?.owner == customer_id)
  })
}

// ## Bones and molds

// Staff may add a bone or edit one, and nobody may remove one.
pub fn bones_stay(before: State, after: State, is_staff: Bool) -> Bool {
  after.specimens.all_changes(
    before.specimens,
    (_, _, specimen) => is_staff and specimen is not none,
  )
}

pub fn pours_stay(before: State, after: State) -> Bool {
  after.lines.all_changes(before.lines, (_, was, now) => {
    now is some(line) and line.keeps_pours_of(was else Line())
  })
}

pub fn promises_stay(before: State, after: State) -> Bool {
  after.lines.all_changes(before.lines, (_, was, now) => {
    now is some(line) and line.keeps_promises_of(was else Line())
  })
}

pub fn fewest_are_shed(before: State, after: State) -> Bool {
  after.lines.all_changes(before.lines, (_, was, now) => {
    now is some(line) and line.sheds_fewest_since(was else Line())
  })
}

pub fn others_are_spared(before: State, after: State, customer_id: Str) -> Bool {
  after.lines.all_changes(before.lines, (_, was, now) => {
    now is some(line) and spares_others(before, was else Line(), line, customer_id)
  })
}

// The molds are as they were, and each request is no worse off, or was this customer's and is gone.
fn spares_others(before: State, earlier: Line, later: Line, customer_id: Str) -> Bool {
  claim every order: Int {
    if later.spares_all_but(order, earlier) and before.orders.row(order)?.owner == customer_id {
      result
    }
  }

  claim if later.only_adds_to(earlier) { result }

  later.molds == earlier.molds and every id, request in earlier.requests {
    match later.requests.get(id) {
      some(kept) => kept.is_no_worse_than(request)
      none => before.orders.get(request.order)?.owner == customer_id
    }
  }
}

// ## Orders

pub fn orders_stay_with_owners(before: State, after: State, user_id: Str, is_staff: Bool) -> Bool {
  after.orders.all_changes(before.orders, (_, was, now) => {
    later = now else return false
    earlier = was else return later.owner == user_id
    later.owner == earlier.owner and (is_staff or later.owner == user_id)
  })
}

pub fn orders_are_only_closed(before: State, after: State) -> Bool {
  after.orders.all_changes(before.orders, (_, was, now) => {
    (some(earlier), some(later)) = (was, now) else return true
    open_for_rules(earlier).can_become(open_for_rules(later))
  })
}

// No order gains or loses the mark, and a new one doesn't have it.
pub fn marks_stay(before: State, after: State) -> Bool {
  after.orders.all_changes(before.orders, (_, was, now) => {
    later = now else return true
    open_for_rules(later).is_urgent == (was is some(earlier) and open_for_rules(earlier).is_urgent)
  })
}

// Each cast that's added to an item's `sent` was waiting on the site for that very item.
pub fn only_made_casts_are_sent(before: State, after: State, is_staff: Bool) -> Bool {
  after.orders.all_changes(before.orders, (number, was, now) => {
    stored = now else return true
    earlier = was else return open_for_rules(stored).has_sent_nothing()
    may_send(before, number, open_for_rules(earlier), open_for_rules(stored), is_staff)
  })
}

fn may_send(before: State, number: Int, earlier: Order, later: Order, is_staff: Bool) -> Bool {
  claim if later.has_sent_nothing_since(earlier) { result }

  later.has_sent_nothing_since(earlier)
    or (is_staff and sends_what_was_made(before, number, earlier, later))
}

pub fn sends_what_was_made(before: State, number: Int, earlier: Order, later: Order) -> Bool {
  every key, item in later.items {
    line = before.lines.get(key.bone_id) else Line()
    earlier.items.get(key) is some(was) and every at in was.sent.size..item.sent.size {
      line.has_made(item.sent[at], number, key.quality)
    }
  }
}

// A parcel for an order that's to be sent together has to close it, and the ledger says that a
// closed order is owed nothing.
pub fn sets_go_whole(before: State, after: State) -> Bool {
  after.orders.all_changes(before.orders, (_, was, now) => {
    (some(old_row), some(new_row)) = (was, now) else return true
    (earlier, later) = (open_for_rules(old_row), open_for_rules(new_row))
    earlier.sending is :as_made or later.has_sent_nothing_since(earlier) or not later.is_open()
  })
}

// ## Casts

// A request stays on the line, for the same item, until its cast is sent or that item is canceled.
pub fn requests_stay(before: State, after: State) -> Bool {
  after.lines.all_changes(before.lines, (bone_id, was, now) => {
    (earlier, later) = (was else Line(), now else return false)
    later.carries_on_from(earlier) and only_settled_leave(bone_id, earlier, later, after)
  })
}

fn only_settled_leave(bone_id: Text, earlier: Line, later: Line, after: State) -> Bool {
  every id, request in earlier.requests {
    later.requests.has(id)
      or (after.orders.get(request.order) is some(stored)
        and open_for_rules(stored).settles(bone_id, request))
  }
}

pub fn casts_stay(before: State, after: State) -> Bool {
  after.lines.all_changes(before.lines, (_, was, now) => {
    now is some(line) and line.keeps_casts_of(was else Line())
  })
}

// ## History

pub fn history_stays(before: State, after: State) -> Bool {
  after.history.all_old_rows(before.history, _ => false)
}

// ## For `State.invariants`

// Every line starts out empty, so a line that's never the first to break this always keeps it.
pub fn nobody_is_left_waiting(before: State, after: State) -> Bool {
  after.lines.all_changes(before.lines, (_, was, now) => {
    (now else Line()).has_no_needless_wait() or not (was else Line()).has_no_needless_wait()
  })
}
