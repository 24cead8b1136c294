// What the scenes share. Only the starter's helpers are elsewhere: `play` in main.tests, `invited`
// in people.tests, and those that join and sign in, in account.tests.
import calls { Edit, ExportCall, Seen }
import test_tabs { BrowserTab, css }
import server/scenarios { Checkpoint, TestClient, anonymous, checkpoint, last_as_reply, wait }
import ../share/bone { Bone, Quality }
import ../share/mold_limits { Limits }
import ../share/ordering { Checkout }
import ./account { joined, signed_in }
import ./basket
import ./bench { NextPour }
import ./casting/mold { Outcome }
import ./catalog
import ./molds
import ./orders
import ./pours
import ./samples { delivery, sample_bone }
import ./tracking { Progress }

// ## Setting up

pub fn add_bone(preparator: TestClient, name: Str) -> Text {
  preparator.send(Server.catalog.add(sample_bone(name)))
}

// Lists a skull with one mold, and returns the bone's id.
pub fn add_skull(
  preparator: TestClient,
  expected: Int,
  sharp: Int,
  saves_sharp: Bool = false,
) -> Text {
  skull = add_bone(preparator, "Skull")
  preparator.send(Server.molds.add(skull, Limits { expected, sharp, saves_sharp }))
  skull
}

pub data Shop { admin: TestClient, skull: Text, jaw: Text, claw: Text }

// A shop's molds for the jaw, whose sharp casts are released, and for the claw, which has none that
// are sharp.
pub table Stock | jaws: Int | sharp_jaws: Int | claws: Int {
  low           | 5         | 2               | 0
  full          | 8         | 5               | 4
}

// The skull's mold always has 10 casts, and saves the 4 that are sharp.
pub fn open_shop(stock: Stock) -> Shop {
  admin = signed_in("admin")
  skull = add_skull(admin, 10, 4, saves_sharp: true)
  jaw = admin.send(Server.catalog.add(Bone {
    ..sample_bone("Jaw"),
    shape: :jaw,
    study_price: 120,
    display_price: 40,
  }))

  admin.send(Server.molds.add(jaw, Limits {
    expected: stock.jaws,
    sharp: stock.sharp_jaws,
    saves_sharp: false,
  }))

  claw =
    admin.send(Server.catalog.add(Bone { ..sample_bone("Claw"), shape: :claw, display_price: 15 }))
  if stock.claws > 0 {
    admin.send(Server.molds.add(claw, Limits { expected: stock.claws, sharp: 0 }))
  }

  Shop { admin, skull, jaw, claw }
}

// Ann orders a study skull and a display cast of the other bone, to be sent together. Returns her.
pub fn order_together(shop: Shop, other_bone: Str) -> TestClient {
  ann = joined("ann")
  fill(ann, [(shop.skull, :study, 1), (other_bone, :display, 1)])
  expect ann.send(placing(ann, checkout: Checkout { ..delivery(), sending: :together })) == 1001
  ann
}

// ## What people do
// A name that ends in "ing" returns a call on what the person sees now, without making it. That's
// for a test that makes it late, twice or as someone else.

pub fn fill(customer: TestClient, items: [(Text, Quality, Int)]) {
  for (bone_id, quality, quantity) in items {
    customer.send(Server.basket.add(bone_id, quality, quantity))
  }
}

pub fn placing(customer: TestClient, checkout: Checkout = delivery()) -> ExportCall<Int> {
  Server.orders.place(Seen.of(customer.send(Server.basket.mine())), checkout)
}

// This first leaves just the one item in the customer's basket.
pub fn buying(
  customer: TestClient,
  bone_id: Str,
  quality: Quality,
  quantity: Int,
  checkout: Checkout = delivery(),
) -> ExportCall<Int> {
  for left in customer.send(Server.basket.mine()).items {
    customer.send(Server.basket.remove(left.item))
  }

  customer.send(Server.basket.add(bone_id, quality, quantity))
  placing(customer, checkout: checkout)
}

// Places an order of one item, and returns its number.
pub fn buy(
  customer: TestClient,
  bone_id: Str,
  quality: Quality,
  quantity: Int,
  checkout: Checkout = delivery(),
) -> Int {
  customer.send(buying(customer, bone_id, quality, quantity, checkout: checkout))
}

pub fn edit_bone(staff: TestClient, bone_id: Str, change: fn(edit Bone)) {
  was = staff.send(Server.catalog.listing(bone_id)).bone
  var now = copy was
  change(edit now)
  _ = staff.send(Server.catalog.update(bone_id, Edit.of(was, now)))
}

pub fn next_on(preparator: TestClient, bone_id: Str) -> Seen<NextPour> {
  station = preparator.send(Server.bench.station(bone_id))
  Seen.of(station.molds[0].next else panic("the mold has casts left"))
}

// Records pours from a bone's first mold.
pub fn pour(preparator: TestClient, bone_id: Str, outcomes: [Outcome]) {
  for outcome in outcomes {
    preparator.send(Server.pours.record(next_on(preparator, bone_id), outcome, ""))
  }
}

pub fn sending(person: TestClient, order: Int, note: Str = "") -> ExportCall<()> {
  Server.orders.send(Seen.of(person.send(Server.tracking.one(order)).standing), note)
}

pub fn send_parcel(staff: TestClient, order: Int, note: Str = "") {
  staff.send(sending(staff, order, note: note))
}

// `item` is a position in the order. Without one, this is for the whole order.
pub fn canceling(
  person: TestClient,
  order: Int,
  item: Size? = none,
  reason: Str = "",
) -> ExportCall<()> {
  shown = person.send(Server.tracking.one(order))
  standing = if item is some(at) { shown.items[at].standing } else { shown.standing }
  Server.orders.cancel(Seen.of(standing), reason)
}

pub fn cancel(person: TestClient, order: Int, item: Size? = none, reason: Str = "") {
  person.send(canceling(person, order, item: item, reason: reason))
}

pub fn mark(staff: TestClient, order: Int) { staff.send(Server.orders.set_urgent(order, true)) }

pub fn unmark(staff: TestClient, order: Int) { staff.send(Server.orders.set_urgent(order, false)) }

// ## What they're told

// How many study casts and how many display casts the catalog offers.
pub fn available(skull: Str) -> List<Int> {
  anonymous().send(Server.catalog.listing(skull)).offers.map(offer => offer.available)
}

// Such as "3 display Jaw for 120.00, 1 waiting".
pub fn contents(customer: TestClient) -> List<Text> {
  customer.send(Server.basket.mine()).items.map(it => {
    "{it.quantity} {it.item.quality.name} {it.bone.name} for {it.price}, {it.waiting} waiting"
  })
}

// Such as "Accepted, $160.00".
pub fn status(customer: TestClient, order: Int) -> Text {
  summary = customer.send(Server.tracking.one(order)).summary
  "{summary.stage.label}, ${summary.total}"
}

pub fn casts_of(customer: TestClient, order: Int) -> List<Progress> {
  customer.send(Server.tracking.one(order)).items.flat_map(item => item.casts)
}

// The numbers that each of the order's items has on its mold, with 0 for a cast that waits.
pub fn numbers(customer: TestClient, order: Int) -> List<List<Int>> {
  customer.send(Server.tracking.one(order)).items.map(item => item.casts.map(number_of))
}

fn number_of(cast: Progress) -> Int {
  match cast {
    :sent(_, number) | :made(_, number) => number
    :booked(_, number, _) => number
    :waiting(_) => 0
  }
}

// Oldest first.
pub fn story(customer: TestClient, order: Int) -> List<Text> {
  customer.send(Server.tracking.one(order)).history
    .reversed()
    .map(it => it.happening.describe(it.mentions))
}

pub fn drawer(staff: TestClient, bone_id: Str) -> List<Int> {
  staff.send(Server.bench.station(bone_id)).drawer.map(spare => Int(spare.number))
}

pub fn once_mail_has_gone() -> Checkpoint {
  wait(1m)
  checkpoint()
}

pub fn last_mail_to(name: Str, since: Checkpoint) -> Text? {
  wait(1m)
  sent = since.outgoing_calls("MAIL {name}@example.com")
  if sent.is_empty() { none } else { copy last_as_reply(sent).body }
}

// ## On the page

// Goes by way of the catalog, and ends at the basket unless it's refused.
pub fn add_by_form(tab: BrowserTab, bone: Str, quality: Quality, quantity: Int) {
  if tab.address() != "/" { tab.click("Catalog") }
  tab.click(bone)
  tab.click(quality.label)
  tab.type("How many", "{quantity}")
  tab.click("Add to basket")
}

pub fn type_delivery(tab: BrowserTab) {
  tab.type("School or museum", delivery().institution)
  tab.type("Delivery address", delivery().address)
}

pub fn place_by_form(tab: BrowserTab) {
  type_delivery(tab)
  tab.click("Place order")
}

// The numbers of the cells that are drawn with this class.
pub fn cells(tab: BrowserTab, class: Str) -> Text { tab.texts(css(".strip .{class}")).join(" ") }

// The bench's molds from the top, each such as "Jaw · Mold 1, cast 4".
pub fn pour_next(tab: BrowserTab) -> List<Text> { tab.texts(css(".job h3")) }
