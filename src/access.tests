import calls { Edit, Seen }
import server/access_test { Customer }
import server/scenarios { Reply, TestClient, anonymous, checkpoint, wait }
import server/two_worlds
import ../share/mold_limits { Limits }
import ../share/ordering { Checkout }
import ./account { joined, mailed_code, signed_in }
import ./basket
import ./helpers { add_skull, buy, buying, cancel, once_mail_has_gone, placing, pour }
import ./main { play }
import ./molds { Effects, Setup }
import ./orders
import ./people { invited }
import ./reset
import ./samples { delivery, item_key }
import ./tracking { Standing }

// This fails if a user can see or change what's another's, or use what's only for staff. It finds
// each export by itself, and the list has what the app means to share.
test "each route keeps users apart" with scenarios {
  set_time_limit(5m)
  access_test.run(play, set_up_users, [
    :shared("/_calls/account/join"),
    :shared("/_calls/reset/*"),
    :shared("/_calls/catalog/on_sale /_calls/catalog/listing /_calls/catalog/molds_in_use"),
    :shared_input("/_calls/orders/place /_calls/basket/*", "bone_id"),

    // These are free text, so they accept another's id. The test can't look into that for itself,
    // since placing an order empties the basket, so the two under "Ids typed as text" do.
    :shared_input("/_calls/orders/place", "institution"),
    :shared_input("/_calls/orders/place", "address"),
    :shared_input("/_calls/orders/place", "note"),
  ])
}

// The test above lets a `:shared` route send anything. This one plays a scene twice, changing only
// a secret, and fails if any route then sends an outsider something different. Copy it for each
// thing that your app hides, such as a private title or a bid.
test "only staff can tell what a member's email address is" with scenarios {
  set_time_limit(5m)
  two_worlds.run(play, worlds => {
    (admin, (bo, _)) = (signed_in("admin"), invited("bo"))
    skull = add_skull(admin, 20, 5)
    _ = worlds.secretly_either(
      owner: admin,
      outsiders: [bo, anonymous()],
      () => admin.post_call(Server.people.invite("Ann", "ann@example.com", :customer)),
      () => admin.post_call(Server.people.invite("Ann", "amy@example.com", :customer)),
    )
    for outsider in [bo, anonymous()] { try_staff_mutations(outsider, skull) }
  })
}

test "only staff and the customer can tell who an order is for, or where it's going"
    with scenarios {
  set_time_limit(5m)
  two_worlds.run(play, worlds => {
    (skull, ann, bo) = (add_skull(signed_in("admin"), 20, 5), joined("ann"), joined("bo"))
    ann.send(Server.basket.add(skull, :study, 2))
    other = Checkout {
      institution: "Flinders",
      address: "2 Sturt Road",
      note: "For a thesis",
      sending: :together,
    }

    _ = worlds.secretly_either(
      owner: ann,
      outsiders: [bo, anonymous()],
      () => ann.post_call(placing(ann)),
      () => ann.post_call(placing(ann, checkout: other)),
    )
    pry_at_order([bo, anonymous()], skull)
  })
}

test "only staff and the customer can tell which customer placed an order" with scenarios {
  set_time_limit(5m)
  two_worlds.run(play, worlds => {
    admin = signed_in("admin")
    (skull, ann, amy, bo) = (add_skull(admin, 20, 5), joined("ann"), joined("amy"), joined("bo"))
    _ = worlds.secretly_either(
      owner: admin,
      outsiders: [bo, anonymous()],
      () => ann.post_call(buying(ann, skull, :study, 2)),
      () => amy.post_call(buying(amy, skull, :study, 2)),
    )
    pry_at_order([bo, anonymous()], skull)
  })
}

test "only staff and the customer can tell that an order is urgent, if no number moves"
    with scenarios {
  set_time_limit(5m)
  two_worlds.run(play, worlds => {
    (admin, ann, bo) = (signed_in("admin"), joined("ann"), joined("bo"))
    skull = add_skull(admin, 20, 5)
    for customer in [ann, bo] { _ = buy(customer, skull, :study, 2) }
    _ = worlds.secretly(
      owner: admin,
      outsiders: [bo, anonymous()],
      () => admin.post_call(Server.orders.set_urgent(1001, true)),
    )
    pry_at_order([bo, anonymous()], skull)
  })
}

test "not even staff can tell what's in a customer's basket" with scenarios {
  set_time_limit(5m)
  two_worlds.run(play, worlds => {
    (admin, ann, bo) = (signed_in("admin"), joined("ann"), joined("bo"))
    skull = add_skull(admin, 20, 5)
    _ = worlds.secretly_either(
      owner: ann,
      outsiders: [admin, bo, anonymous()],
      () => ann.post_call(Server.basket.add(skull, :study, 2)),
      () => ann.post_call(Server.basket.add(skull, :display, 7)),
    )
    pour(admin, skull, [:good])
    pry_at_order([admin, bo, anonymous()], skull)
  })
}

fn pry_at_order(outsiders: [TestClient], skull: Str) {
  for at, outsider in outsiders {
    try_staff_mutations(outsider, skull)
    _ = outsider.post_call(Server.orders.switch_to_as_made(1001))
    _ = outsider.post_call(Server.basket.add(skull, :study, 3))
    _ = outsider.post_call(Server.basket.set_quantity(item_key(skull, :study), 1))
    _ = joined("forgetful{at}")
    reset_password(outsider, "forgetful{at}")
  }
}

fn reset_password(outsider: TestClient, name: Str) {
  since = checkpoint()
  outsider.send(Server.reset.send_link("{name}@example.com"))
  outsider.send(Server.reset.set_password(mailed_code(name, since), "a-new-password"))
}

// The tests above can't make up arguments for these.
fn try_staff_mutations(outsider: TestClient, skull: Str) {
  setup = Setup { limits: Limits { expected: 20, sharp: 5, saves_sharp: false }, is_retired: false }
  retiring = Edit.of(setup, Setup { ..setup, is_retired: true })
  _ = outsider.post_call(Server.molds.revise(skull, 0, Effects { pushed_off: 30 }, retiring))
  _ = outsider.post_call(Server.molds.write_off(skull, 0, 1))
  _ = outsider.post_call(Server.orders.set_urgent(1001, true))
  _ = outsider.post_call(Server.orders.cancel(Seen.of(Standing { number: 1001, made: [] }), ""))
  _ = outsider.post_call(Server.orders.send(Seen.of(Standing { number: 1001, made: [] }), ""))
}

// ## Ids typed as text

// Three checkouts, each with the text in one of the fields that take any.
fn typed_as_each_field(text: Str) -> List<Checkout> {
  [
    Checkout { ..delivery(), institution: text },
    Checkout { ..delivery(), address: text },
    Checkout { ..delivery(), note: text },
  ]
}

// All that the customer of order 1001 is told about what's theirs.
fn all_of_theirs(customer: TestClient) -> List<Text> {
  replies = [
    customer.post_call(Server.account.me()),
    customer.post_call(Server.basket.mine()),
    customer.post_call(Server.tracking.mine()),
    customer.post_call(Server.tracking.one(1001)),
    customer.post_call(Server.tracking.last_delivery()),
  ]
  expect replies.all(reply => reply.status() == 200)
  replies.map(reply => copy reply.body)
}

const annikas = Checkout { institution: "annika museum", address: "annika street", note: "annika" }

test "another's id, typed as an institution, address or note, is only text and changes nothing of theirs"
    with scenarios {
  play(() => {
    (admin, (annika, annika_id), bo) = (signed_in("admin"), invited("annika"), joined("bo"))
    (her_bone, his_bone) = (add_skull(admin, 20, 5), add_skull(admin, 20, 5))
    expect buy(annika, her_bone, :study, 2, checkout: annikas) == 1001
    annika.send(Server.basket.add(her_bone, :display, 3))
    (since, before) = (once_mail_has_gone(), all_of_theirs(annika))

    for checkout in [annika_id, "1001"].flat_map(id => typed_as_each_field(id)) {
      order = buy(bo, his_bone, :study, 1, checkout: checkout)
      shown = bo.send(Server.tracking.one(order))
      expect (shown.summary.institution, shown.address, shown.note)
        == (checkout.institution, checkout.address, checkout.note)
      expect (shown.summary.customer, shown.email) == ("bo", "bo@example.com")
      expect annika.send(Server.tracking.one(order)) fails e and e.kind is :not_found

      // Nor does the id come into play later on.
      cancel(bo, order)
      expect not bo.post_call(Server.tracking.one(order)).contains("annika")
      expect all_of_theirs(annika) == before
    }

    wait(1m)
    mails = since.outgoing_calls("MAIL")
    expect not mails.is_empty() and mails.size == since.outgoing_calls("MAIL bo@example.com").size
    expect mails.all(mail => not mail.body.contains("annika"))
  })
}

test "typing another's id there gives away nothing of their order or basket, by any route"
    with scenarios {
  set_time_limit(5m)
  two_worlds.run(play, worlds => {
    (admin, (annika, annika_id), bo) = (signed_in("admin"), invited("annika"), joined("bo"))
    skull = add_skull(admin, 20, 5)
    _ = worlds.secretly_either(
      owner: annika,
      outsiders: [bo],
      () => order_and_refill(annika, skull, annikas, 3),
      () => order_and_refill(annika, skull, Checkout { ..delivery(), sending: :together }, 7),
    )
    for checkout in [annika_id, "1001"].flat_map(id => typed_as_each_field(id)) {
      order = buy(bo, skull, :display, 1, checkout: checkout)
      _ = bo.send(Server.tracking.one(order))
      _ = bo.send(Server.tracking.last_delivery())
    }

    pry_at_order([bo], skull)
  })
}

fn order_and_refill(customer: TestClient, skull: Str, checkout: Checkout, quantity: Int) -> Reply {
  _ = buy(customer, skull, :study, 2, checkout: checkout)
  customer.post_call(Server.basket.add(skull, :display, quantity))
}

// ## Each route's set-up

const only_for_staff = """
  /_calls/people/* /_calls/account/staff /_calls/catalog/add /_calls/catalog/update /_calls/bench/*
  /_calls/molds/* /_calls/pours/* /_calls/orders/send /_calls/orders/set_urgent /_calls/tracking/all
  """

// List what a lower role may use after `except`, so that a route that's added later is refused too.
const only_for_admins = """
  /_calls/people/* except /_calls/people/list /_calls/people/invite /_calls/people/withdraw
  /_calls/people/set_disabled
  """

// This is called for each of two users, on one server. If the test can't make an export work, it
// prints a line to add here, and a release waits for that.
fn set_up_users(name: Str) -> Customer {
  (user, signed_out, admin) = (joined(name), joined("old-{name}"), signed_in("admin"))
  expect signed_out.post("/_calls/sign_out", "").status() == 204
  ((clerk, _), (leaver, leaver_id)) =
    (invited("clerk-{name}", :preparator), invited("left-{name}", :preparator))

  skull = add_skull(admin, 20, 5)
  theirs = Checkout { institution: "{name} museum", address: "{name} street", sending: :together }
  order = buy(user, skull, :study, 2, checkout: theirs)
  for is_urgent in [true, false] { clerk.send(Server.orders.set_urgent(order, is_urgent)) }
  pour(admin, skull, [:good, :good])  // so that it can be sent

  user.send(Server.basket.add(skull, :display, 3))

  Customer {
    people: [user],
    staff: [copy admin, copy clerk],  // They may see every user's data.
    staff_only: [only_for_staff],
    refused: [(signed_out, "/_calls/account/me"), (clerk, only_for_admins)],
    leavers: [(leaver, admin.new_call(Server.people.set_disabled(leaver_id, true)))],
  }
}
