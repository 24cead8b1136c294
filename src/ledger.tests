// These tests put the books out of balance on purpose. The mutations never do, so nothing else
// would notice if the ledger asked for too little.
import ../share/bone { Quality }
import ../share/mold_limits { Limits }
import ./casting/line { Request, tampered }
import ./casting/mold { Outcome }
import ./samples { item_key, sample_order, sample_pour }

fn cast(number: Size) -> Cast { Cast { mold: 0, number } }

fn casts(quantity: Int, sent: [Cast], is_canceled: Bool = false) -> Item {
  Item { quantity, unit_price: 95, sent, is_canceled }
}

fn skulls(quality: Quality, quantity: Int, sent: [Cast], is_canceled: Bool = false) -> Order {
  sample_order([(item_key("skull", quality), casts(quantity, sent, is_canceled))])
}

// An order with both qualities of skull.
fn pair(study: Item, display: Item) -> Order {
  sample_order([(item_key("skull", :study), study), (item_key("skull", :display), display)])
}

// Only casts 1 and 2 are sharp, and 2 failed. Order 1 was sent cast 1, and waits for another. Order
// 2 was sent cast 3. Cast 4 is in the drawer, and 5 was written off.
fn books() -> State {
  var line = Line()
  line.add_mold(Limits { expected: 9, sharp: 2 })
  line.add_item(1, :study, 2)
  line.add_item(2, :display, 1)
  for outcome in [Outcome.good, :failed, :good, :good, :good] {
    line.record(0, sample_pour(outcome))
  }

  expect line.send_item(1, :study) == [cast(1)]
    and line.send_item(2, :display) == [cast(3)]
    and line.write_off(cast(5))

  var db = State {}
  db.lines.put("skull", line)
  db.orders.put(1, order.seal("ann", skulls(:study, 2, [cast(1)])))
  db.orders.put(2, order.seal("bo", skulls(:display, 1, [cast(3)])))
  db
}

fn passes_with(number: Int, changed: Order) -> Bool {
  var db = books()
  db.orders.put(number, order.seal("ann", changed))
  audit(db)
}

fn passes_with_requests(change: fn(edit Map<Int, Request>)) -> Bool {
  var db = books()
  line = db.lines.get("skull") else panic("the books have a skull")
  db.lines.put("skull", tampered(line, (edit requests, edit _) => change(edit requests)))
  audit(db)
}

expect audit(State {}) and audit(books())

test "what an open order has been sent and what it's owed add up to its quantity" {
  expect not passes_with(1, skulls(:study, 3, [cast(1)]))
  expect not passes_with(1, skulls(:study, 2, []))
  expect not passes_with(3, skulls(:display, 1, []))
  expect not passes_with_requests((edit requests) => requests.clear())
}

test "a closed order is owed nothing, and was sent no more than it asked for" {
  expect passes_with(2, skulls(:display, 2, [cast(3)], is_canceled: true))
  expect not passes_with(1, skulls(:study, 1, [cast(1)]))
  expect not passes_with(1, skulls(:study, 2, [cast(1)], is_canceled: true))
  expect not passes_with(2, skulls(:display, 1, [cast(3), cast(5)], is_canceled: true))
}

test "each request is for an order of its own bone and quality" {
  expect not passes_with(1, skulls(:display, 2, [cast(1)]))
  expect not passes_with(1, sample_order([
    (item_key("jaw", :study), casts(2, [], is_canceled: true)),
  ]))
  expect not passes_with_requests((edit requests) => {
    requests[5] = Request { order: 7, quality: :study, place: :waiting }
  })
}

test "a request is urgent just if its order is" {
  (order_is_urgent, request_is_urgent) = (each(false, true), each(false, true))
  var db = books(), line = db.lines.get("skull") else panic("the books have a skull")
  line.set_urgent(1, request_is_urgent)
  db.lines.put("skull", line)
  db.orders.put(1, order.seal("ann", Order {
    ..skulls(:study, 2, [cast(1)]),
    is_urgent: order_is_urgent,
  }))

  expect audit(db) == (order_is_urgent == request_is_urgent)
}

test "a cast that was sent came out good, and sharp if it was for study" {
  expect passes_with(2, skulls(:display, 1, [cast(5)]))
  expect not passes_with(2, skulls(:study, 1, [cast(3)]))
  expect not passes_with(2, skulls(:display, 1, [cast(each(0, 2, 6))]))
}

test "a cast that was sent isn't sent again, and isn't still on the site" {
  expect not passes_with(2, skulls(:display, 1, [cast(1)]))
  expect not passes_with(2, skulls(:display, 2, [cast(3), cast(3)]))
  expect not passes_with(2, skulls(:display, 1, [cast(4)]))
}

test "each item of an order balances by itself, and no two have the same cast" {
  expect passes_with(1, pair(casts(2, [cast(1)]), casts(1, [cast(5)])))
  expect not passes_with(1, pair(casts(1, [cast(1)]), casts(2, [cast(5)])))
  expect not passes_with(1, pair(casts(2, [cast(1)]), casts(1, [])))
  expect not passes_with(1, pair(casts(2, [cast(1)]), casts(1, [cast(1)])))
}
