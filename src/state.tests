// These tests break each rule in `State.rules` on purpose. The mutations never do, so nothing else
// would notice if a rule were weakened or removed.
import ../share/limits { Limits }
import ./casting/line { Request, tampered }
import ./casting/mold { Outcome, pour }
import ./catalog { sample_bone }
import ./orders { wanted }

// Returns whether the rules let `user_id` make this edit, starting from a State that has one
// bone, with a good pour behind it and Ann's order 1 booked. Her order 2 is canceled.
fn is_allowed(user_id: Str, role: Int = 0, make_edit: fn(edit State)) -> Bool {
  var before = State {}
  before.specimens.insert("skull", Specimen { bone: sample_bone("Skull") })
  before.lines.put("skull", line_after([:good], is_booked: true))
  before.orders.insert(1, order_by("ann"))
  before.orders.insert(2, order_by("ann", is_canceled: true))
  before.history.insert((1, "a"), Private("ann", Event {
    at: Moment.epoch(),
    happening: :placed(2, 0),
  }))

  var after = copy before, tx = saved_state.fake_tx(user_id, Moment.epoch(), role)
  make_edit(edit after)
  saved_state.run_rules(before, after, edit tx)
  tx.broken_rule is none  // It's an Error, whose text() is the rule's message, or else its name.
}

// The same line as that State's, or another history of it. Order 1 may be booked or waiting.
fn line_after(pours: [Outcome], is_booked: Bool) -> Line {
  var line = Line()
  line.add_mold(Limits { expected: 5, sharp: 0 })
  for outcome in pours { line.record(0, pour(outcome)) }
  line.add_order(1, if is_booked { :display } else { :study }, 2)
  line
}

fn order_by(customer_id: Str, unit_price: Int = 95, is_canceled: Bool = false) -> Private<Order> {
  Private(customer_id, Order {
    bone_id: "skull",
    wanted: wanted(:display, 2),
    email: "",
    unit_price: bone.Dollars.units(unit_price * 100),
    placed_at: Moment.epoch(),
    is_canceled,
  })
}

const staff = Role.preparator.rank()

test "only staff can set someone else's name" {
  expect is_allowed("ann", current => current.names.put("ann", "Ann"))
  expect not is_allowed("bo", current => current.names.put("ann", "Ann"))
  expect is_allowed("bo", staff, current => current.names.put("ann", "Ann"))
}

test "only staff change a bone, and none is removed" {
  expect is_allowed("pat", staff, current => current.specimens.put("jaw", Specimen {
    bone: sample_bone("Jaw"),
  }))

  expect not is_allowed("ann", current => current.specimens.put("jaw", Specimen {
    bone: sample_bone("Jaw"),
  }))

  expect not is_allowed("pat", staff, current => current.specimens.remove("skull"))
}

test "a recorded pour is never changed or removed" {
  expect is_allowed(
    "pat",
    staff,
    current => current.lines.put("skull", line_after([:good, :failed], true)),
  )
  expect not is_allowed(
    "pat",
    staff,
    current => current.lines.put("skull", line_after([:failed], true)),
  )
  expect not is_allowed("pat", staff, current => current.lines.put("skull", line_after([], true)))
  expect not is_allowed("pat", staff, current => current.lines.remove("skull"))
}

test "an accepted cast only leaves a mold that has worn" {
  expect is_allowed(
    "pat",
    staff,
    current => current.lines.put("skull", line_after([:good, :failed], false)),
  )
  expect not is_allowed(
    "pat",
    staff,
    current => current.lines.put("skull", line_after([:good, :good], false)),
  )
}

test "nobody waits while there's a cast that they could have" {
  jaw = tampered(line_after([], true), (edit requests, edit _) => requests[0].place = :waiting)
  expect not is_allowed("pat", staff, current => current.lines.put("jaw", jaw))
  expect is_allowed("pat", staff, current => current.lines.put("jaw", line_after([], true)))
}

test "a customer never changes a mold or sets back another's cast" {
  var without_order = line_after([:good], true)
  without_order.cancel(1)
  expect is_allowed("ann", current => current.lines.put("skull", without_order))
  expect not is_allowed("bo", current => current.lines.put("skull", without_order))

  var with_pour = line_after([:good], true)
  with_pour.record(0, pour(:failed))
  expect not is_allowed("ann", current => current.lines.put("skull", with_pour))

  var with_breakage = line_after([:good], true)
  expect with_breakage.write_off(line.Cast { mold: 0, number: 1 })
  expect is_allowed("pat", staff, current => current.lines.put("skull", with_breakage))
  expect not is_allowed("bo", current => current.lines.put("skull", with_breakage))
}

test "only its customer places an order, and only they or staff change it" {
  expect is_allowed("bo", current => current.orders.put(3, order_by("bo")))
  expect not is_allowed("pat", staff, current => current.orders.put(3, order_by("bo")))
  expect not is_allowed("bo", current => current.orders.put(1, order_by("bo")))
  expect not is_allowed("ann", current => current.orders.remove(1))

  canceled = order_by("ann", is_canceled: true)
  expect is_allowed("ann", current => current.orders.put(1, canceled))
  expect is_allowed("pat", staff, current => current.orders.put(1, canceled))
  expect not is_allowed("bo", current => current.orders.put(1, canceled))
}

test "an order keeps its terms, and is closed only once" {
  expect not is_allowed("ann", current => current.orders.put(1, order_by("ann", unit_price: 1)))
  expect not is_allowed("ann", current => current.orders.put(2, order_by("ann")))
}

test "an order's history is only added to" {
  sent = Private("ann", Event { at: Moment.epoch(), happening: :sent(1, "") })
  expect is_allowed("pat", staff, current => current.history.put((1, "b"), sent))
  expect not is_allowed("pat", staff, current => current.history.put((1, "a"), sent))
  expect not is_allowed("pat", staff, current => current.history.remove((1, "a")))
}
