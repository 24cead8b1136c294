// How the orders agree with their bones' lines. Every mutation is proved to keep this, so it's only
// tested when a release starts on rows that another has saved.
part ledger_lemmas

import ../share/bone { Quality }
import ../share/ordering { ItemKey }
import ./casting/line { Cast, Line }
import ./order { Item, Order, open_for_rules }
import ./state { State }

// It's only given the orders and the lines, so it's plain to a proof that no other table matters.
pub spec fn is_balanced(db: State) -> Bool { agrees(State { orders: db.orders, lines: db.lines }) }

spec fn agrees(db: State) -> Bool {
  opaque  // so that a proof passes it along whole

  items_match_lines(db) and requests_match_items(db) and no_cast_is_sent_twice(db)
}

pub proof fn new_state_is_balanced() { claim is_balanced(State {}) }

spec fn items_match_lines(db: State) -> Bool {
  every number: Int {
    every key: ItemKey {
      if item_at(db, number, key) is some(item) {
        matches(item, number, key.quality, line_of(db, key.bone_id))
      }
    }
  }
}

// Each request is for an item, and is urgent just if that item's order is.
spec fn requests_match_items(db: State) -> Bool {
  every bone_id: Text {
    every _, request in line_of(db, bone_id).requests {
      item_at(db, request.order, ItemKey { bone_id, quality: request.quality }) is not none
        and order_at(db, request.order)?.is_urgent == request.is_urgent
    }
  }
}

spec fn no_cast_is_sent_twice(db: State) -> Bool {
  every first: (Int, ItemKey) {
    every second: (Int, ItemKey) {
      if first != second
          and first.1.bone_id == second.1.bone_id
          and item_at(db, first.0, first.1) is some(one)
          and item_at(db, second.0, second.1) is some(other) {
        every cast in one.sent { not other.sent.has(cast) }
      }
    }
  }
}

pub spec fn order_at(db: State, number: Int) -> Order? { open_for_rules(try db.orders.row(number)) }

spec fn item_at(db: State, number: Int, key: ItemKey) -> Item? {
  (try order_at(db, number)).items.get(key)
}

pub spec fn line_of(db: State, bone_id: Text) -> Line { db.lines.row(bone_id) else Line() }

// What's sent and what's owed add up to the quantity, unless it's canceled and nothing is owed.
// Each cast that was sent was good enough for the item, is listed once, and has left the site.
fn matches(item: Item, number: Int, quality: Quality, line: Line) -> Bool {
  unsent = item.quantity - item.sent.size
  unsent >= 0
    and line.owed_to(number, quality) == (if item.is_canceled { 0 } else { unsent })
    and item.sent.all(cast => {
      line.is_fit_for(cast, quality)
        and not line.has_cast(cast)
        and item.sent.count(it => it == cast) == 1
    })
}

// Tests every row.
pub fn audit(db: State) -> Bool {
  claim if result { is_balanced(db) }

  orders = db.orders.all().to_map()
  lines = db.lines.all().to_map()

  // Each cast is put down to one item, so if two list it, one of them fails the test below.
  var recipients = Map<(Text, Cast), (Int, Quality)>()
  for number, stored in orders {
    for key, item in open_for_rules(stored).items {
      for cast in item.sent { recipients[(key.bone_id, cast)] = (number, key.quality) }
    }
  }

  items_agree = orders.all((number, stored) => open_for_rules(stored).items.all((key, item) => {
    matches(item, number, key.quality, lines.get(key.bone_id) else Line())
      and item.sent.all(cast => recipients.get((key.bone_id, cast)) == some((number, key.quality)))
  }))

  items_agree and lines.all((bone_id, line) => line.requests.all((_, request) => {
    orders.get(request.order) is some(stored)
      and open_for_rules(stored).items.has(ItemKey { bone_id, quality: request.quality })
      and open_for_rules(stored).is_urgent == request.is_urgent
  }))
}
