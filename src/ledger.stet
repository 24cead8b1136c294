// How the orders agree with their bones' lines. Every mutation is proved to keep this, so it's only
// tested when a release starts on rows that another has saved.
part ledger_lemmas

import ./casting/line { Cast, Line, Request }
import ./order { Order, open_for_rules }
import ./state { State }

pub spec fn is_balanced(db: State) -> Bool {
  orders_match_lines(db) and requests_match_orders(db) and no_cast_is_sent_twice(db)
}

pub proof fn new_state_is_balanced() { claim is_balanced(State {}) }

spec fn orders_match_lines(db: State) -> Bool {
  every number: Int {
    if order_at(db, number) is some(order) { matches(order, number, line_of(db, order.bone_id)) }
  }
}

spec fn requests_match_orders(db: State) -> Bool {
  every bone_id: Text {
    every _, request in line_of(db, bone_id).requests {
      order_at(db, request.order) is some(order) and is_for(request, order, bone_id)
    }
  }
}

spec fn no_cast_is_sent_twice(db: State) -> Bool {
  every first: Int {
    every second: Int {
      if first != second
          and order_at(db, first) is some(one)
          and order_at(db, second) is some(other) {
        one.bone_id != other.bone_id or every cast in one.sent { not other.sent.has(cast) }
      }
    }
  }
}

spec fn order_at(db: State, number: Int) -> Order? { open_for_rules(try db.orders.row(number)) }

spec fn line_of(db: State, bone_id: Text) -> Line { db.lines.row(bone_id) else Line() }

// What's sent and what's owed add up to the quantity, unless it's canceled and nothing is owed.
// Each cast that was sent was good enough for the order, is listed once, and has left the site.
fn matches(order: Order, number: Int, line: Line) -> Bool {
  unsent = order.wanted.quantity - order.sent.size
  unsent >= 0
    and line.owed_to(number, order.wanted.quality) == (if order.is_canceled { 0 } else { unsent })
    and order.sent.all(cast => {
      line.is_fit_for(cast, order.wanted.quality)
        and not line.has_cast(cast)
        and order.sent.count(it => it == cast) == 1
    })
}

fn is_for(request: Request, order: Order, bone_id: Str) -> Bool {
  order.bone_id == bone_id and order.wanted.quality == request.quality
}

// Tests every row.
pub fn audit(db: State) -> Bool {
  claim if result { is_balanced(db) }

  orders = db.orders.all().to_map()
  lines = db.lines.all().to_map()

  // Each cast is put down to one order, so if two list it, one of them fails the test below.
  var recipients = Map<(Text, Cast), Int>()
  for number, stored in orders {
    order = open_for_rules(stored)
    for cast in order.sent { recipients[(order.bone_id, cast)] = number }
  }

  orders_agree = orders.all((number, stored) => {
    order = open_for_rules(stored)
    matches(order, number, lines.get(order.bone_id) else Line())
      and order.sent.all(cast => recipients.get((order.bone_id, cast)) == number)
  })

  orders_agree and lines.all((bone_id, line) => line.requests.all((_, request) => {
    orders.get(request.order) is some(stored) and is_for(request, open_for_rules(stored), bone_id)
  }))
}
