import test_tabs { css }
import server/scenarios { TestClient, wait }
import ../share/bone { Shape }
import ../share/mold_limits { Limits }
import ../share/ordering { Checkout }
import ./account { joined, signed_in }
import ./catalog
import ./helpers { buy, fill, mark, open_shop, order_together, placing, pour, pour_next, unmark }
import ./main { play }
import ./molds
import ./orders
import ./samples { sample_bone }

fn add(staff: TestClient, name: Str, species: Str, shape: Shape, molds: [Limits]) -> Text {
  id = staff.send(Server.catalog.add(Bone { ..sample_bone(name), species, shape }))
  for limits in molds { staff.send(Server.molds.add(id, limits)) }
  id
}

fn order(customer: TestClient, institution: Str, bone_id: Str, quality: Quality, quantity: Int) {
  checkout = Checkout { institution, address: "12 Cave Road\nNaracoorte SA 5271" }
  _ = buy(customer, bone_id, quality, quantity, checkout: checkout)
}

// A few days at a busy site. Returns the admin, a teacher and the id of the skull.
pub fn busy_site() -> (TestClient, TestClient, Text) {
  (admin, teacher, curator) = (signed_in("admin"), joined("Tess"), joined("Carl"))
  jaw = add(admin, "Diprotodon jaw", "Diprotodon optatum", :jaw, [
    Limits { expected: 12, sharp: 2 },
  ])
  skull = add(admin, "Marsupial lion skull", "Thylacoleo carnifex", :skull, [
    Limits { expected: 16, sharp: 6 },
  ])
  claw = add(admin, "Marsupial tapir claw", "Palorchestes azael", :claw, [])
  _ = add(admin, "Giant wombat molar", "Phascolonus gigas", :tooth, [
    Limits { expected: 30, sharp: 8 },
  ])

  order(teacher, "Naracoorte High", jaw, :display, 4)
  order(teacher, "Naracoorte High", skull, :display, 12)
  order(curator, "Flinders University", skull, :study, 4)
  order(curator, "Flinders University", claw, :study, 1)
  wait(26h)
  pour(admin, jaw, [:good, :failed, :good])
  pour(admin, skull, [:good, :failed, :good])
  (admin, teacher, skull)
}

test "the bench adds up the work, and puts study pours first" with scenarios, test_tabs {
  play(() => {
    tab = busy_site().0.open_tab("/bench")

    // The jaw has 3 display casts to pour, and the skull has 2 for study and 10 for display.
    expect tab.texts(css(".stats dd")) == ["15", "3", "3", "1"]
    expect pour_next(tab)
      == ["Marsupial lion skull · Mold 1, cast 4", "Diprotodon jaw · Mold 1, cast 4"]
    expect tab.texts(css(".job .tag a")) == ["Flinders University (1003)", "Naracoorte High (1001)"]
    expect tab.texts(css(".shortages a")) == ["Marsupial lion skull", "Marsupial tapir claw"]
    expect tab.texts(css(".shortages .badge")) == ["2 display", "1 study"]
    expect tab.texts(css(".parcels small"))
      == ["1 × Diprotodon jaw, display", "2 × Marsupial lion skull, study"]
    expect tab.texts(css(".bones small")) == [
      "Mold 1: 9 casts left, none sharp",
      "Mold 1: 13 casts left, 3 sharp",
      "No mold in use",
      "Mold 1: 30 casts left, 8 sharp",
    ]
  })
}

test "a customer is refused every screen of the bench" with scenarios, test_tabs {
  play(() => {
    tab = joined("ann").open_tab(each("/bench", "/bench/new-bone", "/all-orders", "/people"))
    expect tab.is_visible("You don't have permission to do that.")
  })
}

// ## Pour next

fn first_cast(bone: Str) -> Text { "{bone} · Mold 1, cast 1" }

test "\"Pour next\" lists the molds that have an urgent cast first, by their oldest urgent order"
    with scenarios, test_tabs {
  play(() => {
    (shop, ann, bo, cy) = (open_shop(:full), joined("ann"), joined("bo"), joined("cy"))
    _ = (buy(ann, shop.jaw, :study, 1), buy(bo, shop.skull, :study, 1))
    (jaws, claws) = (buy(cy, shop.jaw, :display, 1), buy(ann, shop.claw, :display, 1))
    (jaw, skull, claw) = (first_cast("Jaw"), first_cast("Skull"), first_cast("Claw"))
    expect pour_next(shop.admin.open_tab("/bench")) == [jaw, skull, claw]
    mark(shop.admin, claws)
    expect pour_next(shop.admin.open_tab("/bench")) == [claw, jaw, skull]
    mark(shop.admin, jaws)
    expect pour_next(shop.admin.open_tab("/bench")) == [jaw, claw, skull]
    unmark(shop.admin, claws)
    expect pour_next(shop.admin.open_tab("/bench")) == [jaw, skull, claw]
    unmark(shop.admin, jaws)
    expect pour_next(shop.admin.open_tab("/bench")) == [jaw, skull, claw]
  })
}

test "the bench shows an urgent order that isn't next, or is waiting, and lists its mold sooner"
    with scenarios, test_tabs {
  play(() => {
    (shop, ann, bo) = (open_shop(:low), joined("ann"), joined("bo"))
    fill(ann, [(shop.jaw, :display, 1), (shop.claw, :display, 1)])
    fill(bo, [(shop.skull, :display, 2), (shop.claw, :display, 1)])
    for customer in [ann, bo] { _ = customer.send(placing(customer)) }
    office = shop.admin.open_tab("/bench")
    expect pour_next(office) == [first_cast("Jaw"), first_cast("Skull")]

    mark(shop.admin, 1002)
    office.reload()
    expect pour_next(office) == [first_cast("Skull"), first_cast("Jaw")]
    expect office.texts(css(".later .number")) == ["From cast 5"]
    expect office.texts(css(".tag:has(.urgent) a")) == ["Naracoorte High (1002)"]
    expect office.texts(css(".shortages .badge")) == ["Urgent", "2 display"]

    office.visit("/bench/bones/{shop.claw}")
    expect office.texts(css(".waiting a")) == ["Naracoorte High (1002)", "Naracoorte High (1001)"]
    expect office.texts(css(".waiting .badge")) == ["Display", "Urgent", "Display"]
  })
}

// ## Casts to send

test "the bench lists a set to send once it's all made, in one row" with scenarios, test_tabs {
  play(() => {
    shop = open_shop(:full)
    _ = order_together(shop, shop.jaw)
    pour(shop.admin, shop.skull, [:good])
    office = shop.admin.open_tab("/bench")
    expect office.count(css(".parcels li")) == 0
    expect office.is_visible("No order has casts that can be sent now.")
    expect office.texts(css(".stats dd"))[2] == "1"  // It's still made and not yet sent.

    pour(shop.admin, shop.jaw, [:good])
    office.reload()
    expect office.texts(css(".parcels li a")) == ["Naracoorte High (1001)"]
    expect office.texts(css(".parcels small")) == ["1 × Skull, study", "1 × Jaw, display"]
    expect office.texts(css(".parcels .badge")) == ["Send together"]
  })
}

test "the bench lists an order that's partly made unless it's held up, and urgent ones first"
    with scenarios, test_tabs {
  play(() => {
    shop = open_shop(:low)
    ann = order_together(shop, shop.claw)
    _ = buy(ann, shop.jaw, :display, 3)
    _ = buy(ann, shop.skull, :study, 1)
    for bone in [shop.skull, shop.jaw] { pour(shop.admin, bone, [:good, :good]) }
    office = shop.admin.open_tab("/bench")
    expect office.texts(css(".parcels li a"))
      == ["Naracoorte High (1002)", "Naracoorte High (1003)"]

    ann.send(Server.orders.switch_to_as_made(1001))
    mark(shop.admin, 1003)
    office.reload()
    expect office.texts(css(".parcels li a"))
      == [1003, 1001, 1002].map(it => "Naracoorte High ({it})")
    expect office.texts(css(".parcels small"))
      == ["1 × Skull, study", "1 × Skull, study", "2 × Jaw, display"]
    expect office.texts(css(".parcels .badge")) == ["Urgent"]
  })
}
