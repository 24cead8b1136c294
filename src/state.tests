// These tests break each rule in `State.rules` on purpose. The mutations never do, so nothing else
// would notice if a rule were weakened or removed. Each names the rule that it expects to break,
// since otherwise one rule could cover for another.
import ../share/bone { Quality }
import ../share/mold_limits { Limits }
import ../share/ordering { Sending }
import ./casting/line { Cast, tampered }
import ./casting/mold { Outcome }
import ./order { Item }
import ./samples { item_key, sample_bone, sample_order, sample_pour }

// Returns the first rule that stops `user_id` from making this edit, or "" if none does. The State
// has one bone, with a good pour behind it. Ann's order 1 has that cast and two more booked, which
// leaves the mold one to spare. Her order 2 is canceled.
fn broken_by(user_id: Str, role: Int = 0, make_edit: fn(edit State)) -> Text {
  var before = State {}
  before.specimens.insert("skull", Specimen { bone: sample_bone("Skull") })
  before.lines.put("skull", skull_line())
  before.orders.insert(1, order_by("ann"))
  before.orders.insert(2, order_by("ann", is_canceled: true))
  before.history.insert((1, "a"), Private("ann", Event {
    at: Moment.epoch(),
    happening: :placed(3, 0),
  }))

  var after = copy before, tx = saved_state.fake_tx(user_id, Moment.epoch(), role)
  make_edit(edit after)
  saved_state.run_rules(before, after, edit tx)
  tx.broken_rule?.text() else ""
}

// The same, for an edit that only replaces the skull's line.
fn broken_by_line(user_id: Str, role: Int, line: Line) -> Text {
  broken_by(user_id, role, current => current.lines.put("skull", line))
}

// That State's line, or another history of it.
fn skull_line(pours: [Outcome] = [:good], sharp: Int = 1) -> Line {
  var line = Line()
  line.add_mold(Limits { expected: 4, sharp, saves_sharp: false })
  line.add_item(1, :display, 3)
  for outcome in pours { line.record(0, sample_pour(outcome)) }
  line
}

fn with_waiting(line: Line, ids: [Int]) -> Line {
  tampered(line, (edit requests, edit _) => {
    for id in ids { requests[id].place = :waiting }
  })
}

fn order_by(
  customer_id: Str,
  unit_price: Int = 95,
  sent: [Cast] = [],
  is_canceled: Bool = false,
  sending: Sending = :as_made,
) -> Private<Order> {
  item = Item { quantity: 3, unit_price: bone.Dollars.units(unit_price * 100), sent, is_canceled }
  Private(customer_id, Order { ..sample_order([(item_key("skull", :display), item)]), sending })
}

// Like `order_by`, with a study item too.
fn pair_by(customer_id: Str) -> Private<Order> {
  Private(customer_id, sample_order([
    (item_key("skull", :display), Item { quantity: 3, unit_price: 95 }),
    (item_key("skull", :study), Item { quantity: 1, unit_price: 240 }),
  ]))
}

fn marked(stored: Private<Order>) -> Private<Order> {
  Private(stored.owner, Order { ..order.open_for_rules(stored), is_urgent: true })
}

const first_cast = Cast { mold: 0, number: 1 }

// Each of these does to order 1 what the mutation would.
fn cancel_order(edit current: State) {
  current.orders.put(1, order_by("ann", is_canceled: true))
  current.lines.put("skull", canceled_line())
}

fn send_order(edit current: State) {
  current.orders.put(1, order_by("ann", sent: [first_cast]))
  current.lines.put("skull", without(skull_line(), 0))
}

fn canceled_line() -> Line {
  var line = skull_line()
  line.cancel_items(1, Quality.all)
  line
}

fn without(line: Line, id: Int) -> Line {
  tampered(line, (edit requests, edit _) => requests.retain((other, _) => other != id))
}

const customer = Role.customer.rank()
const staff = Role.preparator.rank()

test "only staff can set someone else's name" {
  rule = "only staff can set someone else's name"
  expect broken_by("ann", current => current.names.put("ann", "Ann")) == ""
  expect broken_by("bo", current => current.names.put("ann", "Ann")) == rule
  expect broken_by("bo", staff, current => current.names.put("ann", "Ann")) == ""
}

test "only staff change a bone, and none is removed" {
  rule = "only staff change a bone, and none is removed"
  jaw = Specimen { bone: sample_bone("Jaw") }
  expect broken_by("pat", staff, current => current.specimens.put("jaw", jaw)) == ""
  expect broken_by("ann", current => current.specimens.put("jaw", jaw)) == rule
  expect broken_by("pat", staff, current => current.specimens.remove("skull")) == rule
}

test "a recorded pour is never changed or removed" {
  rule = "a recorded pour is never changed or removed"
  expect broken_by_line("pat", staff, skull_line([:good, :failed])) == ""
  expect broken_by_line("pat", staff, skull_line([:failed])) == rule
  expect broken_by_line("pat", staff, skull_line([])) == rule
  expect broken_by_line("pat", staff, skull_line(sharp: 0)) == rule
  expect broken_by("pat", staff, current => current.lines.remove("skull")) == rule
}

test "an accepted cast only leaves a mold that has worn" {
  rule = "an accepted cast only leaves a mold that has worn"
  expect broken_by_line("pat", staff, skull_line([:good, :failed, :failed])) == ""
  expect broken_by_line("pat", staff, with_waiting(skull_line([:good, :good]), [2])) == rule

  var with_new_mold = skull_line()
  with_new_mold.add_mold(Limits { expected: 4, sharp: 0 })
  moved = tampered(with_new_mold, (edit requests, edit _) => requests[2].place = :booked(1))
  expect broken_by_line("pat", staff, moved) == rule
}

test "a mold that wears pushes off no more casts than it has to" {
  rule = "a mold that wears pushes off no more casts than it has to"

  // One failure leaves room for both, and two leave room for one.
  expect broken_by_line("pat", staff, with_waiting(skull_line([:good, :failed]), [2])) == rule
  expect broken_by_line("pat", staff, with_waiting(skull_line([:good, :failed, :failed]), [1]))
    == rule

  var lowered = skull_line()
  lowered.revise(0, Limits { expected: 2, sharp: 1 }, false)
  expect broken_by_line("pat", staff, lowered) == ""
  expect broken_by_line("pat", staff, with_waiting(lowered, [1])) == rule

  // The mold can't hold either, but that's because it saves its casts now, and it has only lost
  // one.
  var saving = with_waiting(skull_line(), [1, 2])
  saving.revise(0, Limits { expected: 3, sharp: 3 }, false)
  expect broken_by_line("pat", staff, saving) == rule
}

test "nobody waits while there's a cast that they could have" {
  rule = "nobody waits while there's a cast that they could have"
  jaw = skull_line([])
  expect broken_by("pat", staff, current => current.lines.put("jaw", jaw)) == ""
  expect broken_by("pat", staff, current => current.lines.put("jaw", with_waiting(jaw, [0])))
    == rule
}

test "a customer never changes a mold or sets back another's cast" {
  rule = "a customer never changes a mold or sets back another's cast"
  expect broken_by("ann", current => cancel_order(edit current)) == ""
  expect broken_by_line("bo", customer, canceled_line()) == rule
  expect broken_by_line("ann", customer, skull_line([:good, :failed])) == rule

  var with_breakage = skull_line()
  expect with_breakage.write_off(first_cast)
  expect broken_by_line("pat", staff, with_breakage) == ""
  expect broken_by_line("bo", customer, with_breakage) == rule
}

test "only its customer places an order, and only they or staff change it" {
  rule = "only its customer places an order, and only they or staff change it"
  expect broken_by("bo", current => current.orders.put(3, order_by("bo"))) == ""
  expect broken_by("pat", staff, current => current.orders.put(3, order_by("bo"))) == rule
  expect broken_by("bo", current => current.orders.put(1, order_by("bo"))) == rule
  expect broken_by("ann", current => current.orders.remove(1)) == rule

  canceled = order_by("ann", is_canceled: true)
  expect broken_by("ann", current => cancel_order(edit current)) == ""
  expect broken_by("pat", staff, current => cancel_order(edit current)) == ""
  expect broken_by("bo", current => current.orders.put(1, canceled)) == rule
}

test "a customer only orders so many items in a day" {
  rule = "a customer only orders so many items in a day"
  (customer_id, last) = each(("ann", 100), ("bo", 102))  // Ann has placed two already.
  for extra in 0..=1 {
    expect broken_by(customer_id, current => {
      for number in 3..=last + extra { current.orders.put(number, order_by(customer_id)) }
    }) == if extra == 0 { "" } else { rule }
  }

  // Half as many orders reach the limit if each has two items.
  for extra in 0..=1 {
    expect broken_by(customer_id, current => {
      for number in 3..=last / 2 + 1 + extra { current.orders.put(number, pair_by(customer_id)) }
    }) == if extra == 0 { "" } else { rule }
  }
}

test "an order keeps its terms, and is closed only once" {
  rule = "an order keeps its terms, and is closed only once"
  expect broken_by("ann", current => current.orders.put(1, order_by("ann", unit_price: 1))) == rule
  expect broken_by("ann", current => current.orders.put(2, order_by("ann"))) == rule

  // No item is added or dropped later, and the address stays.
  expect broken_by("ann", current => current.orders.put(1, pair_by("ann"))) == rule
  single = copy order.open_for_rules(order_by("ann"))
  expect not order.open_for_rules(pair_by("ann")).can_become(single)
  expect not single.can_become(Order { ..single, address: "2 Sturt Road" })
}

test "an order only stops being sent together, and only while it's open" {
  rule = "an order keeps its terms, and is closed only once"
  expect broken_by("ann", current => current.orders.put(1, order_by("ann", sending: :together)))
    == rule

  is_canceled = each(false, true)
  together =
    copy order.open_for_rules(order_by("ann", is_canceled: is_canceled, sending: :together))
  expect together.can_become(Order { ..together, sending: :as_made }) == not is_canceled
}

test "only staff mark an order as urgent, or take the mark off" {
  rule = "only staff mark an order as urgent, or take the mark off"
  expect broken_by("pat", staff, current => current.orders.put(1, marked(order_by("ann")))) == ""
  expect broken_by("ann", current => current.orders.put(1, marked(order_by("ann")))) == rule
  expect broken_by("ann", current => current.orders.put(3, marked(order_by("ann")))) == rule

  var urgent = State {}, unmarked = State {}
  urgent.orders.put(1, marked(order_by("ann")))
  unmarked.orders.put(1, order_by("ann"))
  expect not rules.marks_stay(urgent, unmarked)
}

test "a closed order's mark doesn't change" {
  canceled = marked(order_by("ann", is_canceled: true))
  expect broken_by("pat", staff, current => current.orders.put(2, canceled))
    == "an order keeps its terms, and is closed only once"
}

test "no parcel leaves behind part of an order that's to be sent together" {
  rule = "no parcel leaves behind part of an order that's to be sent together"

  // All three casts are made. Switching in the same change is no excuse for sending just one.
  var before = State {}, line = skull_line([:good, :good, :good])
  before.lines.put("skull", line)
  before.orders.insert(1, order_by("ann", sending: :together))
  (count, sending) = (each(1, 3), each(Sending.all))
  var after = copy before, tx = saved_state.fake_tx("pat", Moment.epoch(), staff)
  for id in 0..count { line = without(line, id) }
  sent = List.filled_by(count, id => Cast { mold: 0, number: id + 1 })
  after.lines.put("skull", line)
  after.orders.put(1, order_by("ann", sent: sent, sending: sending))
  saved_state.run_rules(before, after, edit tx)
  expect (tx.broken_rule?.text() else "") == if count == 3 { "" } else { rule }
}

test "what has been sent stays sent" {
  second_cast = Cast { mold: 0, number: 2 }
  partly_sent = Item { quantity: 3, unit_price: 95, sent: [first_cast] }
  expect partly_sent.can_become(Item { ..partly_sent, sent: [first_cast, second_cast] })
  expect not partly_sent.can_become(Item { ..partly_sent, sent: [] })
  expect not partly_sent.can_become(Item { ..partly_sent, sent: [second_cast, first_cast] })
}

test "only staff send a cast, and only one that was made for that order" {
  rule = "only staff send a cast, and only one that was made for that order"
  expect broken_by("pat", staff, current => send_order(edit current)) == ""
  expect broken_by("ann", current => send_order(edit current)) == rule

  unmade = order_by("ann", sent: [first_cast, Cast { mold: 0, number: 2 }])
  expect broken_by("pat", staff, current => current.orders.put(1, unmade)) == rule
  anothers = order_by("pat", sent: [first_cast])
  expect broken_by("pat", staff, current => current.orders.put(3, anothers)) == rule

  // Nor may it go to another item of the same order.
  var before = State {}
  before.lines.put("skull", skull_line())
  item = Item { quantity: 3, unit_price: 95, sent: [first_cast] }
  for key in [item_key("skull", :display), item_key("skull", :study), item_key("jaw", :display)] {
    before.orders.put(1, Private("ann", sample_order([(key, Item { ..item, sent: [] })])))
    var after = copy before
    after.orders.put(1, Private("ann", sample_order([(key, item)])))
    expect rules.only_made_casts_are_sent(before, after, true)
      == (key == item_key("skull", :display))
  }
}

test "an order's cast is never dropped or given to another" {
  rule = "an order's cast is never dropped or given to another"
  expect broken_by_line("pat", staff, without(skull_line(), each(0, 2))) == rule
  expect broken_by_line("ann", customer, canceled_line()) == rule

  // Sending one cast doesn't excuse dropping another.
  expect broken_by("pat", staff, current => {
    send_order(edit current)
    current.lines.put("skull", without(without(skull_line(), 0), 2))
  }) == rule

  renamed = tampered(skull_line(), (edit requests, edit _) => requests[2].order = 2)
  expect broken_by_line("pat", staff, renamed) == rule

  taken_back = tampered(skull_line(), (edit requests, edit drawer) => {
    requests[0].place = :booked(0)
    drawer.push(first_cast)
  })

  expect broken_by_line("pat", staff, taken_back) == rule
}

test "only staff take a cast off the site" {
  rule = "only staff take a cast off the site"

  // Canceling puts the cast that was made in the drawer, and this loses it on the way.
  var emptied = canceled_line()
  expect emptied.write_off(first_cast)
  (user_id, role, broken) = each(("ann", customer, rule), ("pat", staff, ""))
  expect broken_by(user_id, role, current => {
    cancel_order(edit current)
    current.lines.put("skull", emptied)
  }) == broken

  // Nor may a spare go from the drawer.
  expect not emptied.keeps_casts_of(canceled_line())
}

test "an order's history is only added to" {
  rule = "an order's history is only added to"
  sent = Private("ann", Event { at: Moment.epoch(), happening: :sent(1, "") })
  expect broken_by("pat", staff, current => current.history.put((1, "b"), sent)) == ""
  expect broken_by("pat", staff, current => current.history.put((1, "a"), sent)) == rule
  expect broken_by("pat", staff, current => current.history.remove((1, "a"))) == rule
}

test "only its owner changes a basket" {
  rule = "only its owner changes a basket"
  anns = Private("ann", Basket {})
  expect broken_by("ann", current => current.baskets.put("ann", anns)) == ""
  expect broken_by("pat", staff, current => current.baskets.put("ann", anns)) == rule
  expect broken_by("bo", current => current.baskets.put("bo", anns)) == rule
}

test "a start is refused if the orders and the lines don't agree" {
  var saved = State {}, tx = saved_state.fake_tx("ann", Moment.epoch(), staff)
  saved.orders.insert(1, order_by("ann"))
  has_line = each(false, true)
  if has_line { saved.lines.put("skull", skull_line()) }
  saved_state.run_rules(State {}, saved, edit tx)
  expect (tx.broken_rule?.text() else "")
    == if has_line { "" } else { "the orders and the lines agree" }
}
