import test_tabs { css }
import server/scenarios { TestClient, wait }
import ../share/bone { Shape }
import ../share/limits { Limits }
import ../share/ordering { Checkout }
import ./account { joined, signed_in }
import ./catalog
import ./helpers { buy, pour, pour_next }
import ./main { play }
import ./molds
import ./samples { sample_bone }

fn add(staff: TestClient, name: Str, species: Str, shape: Shape, molds: [Limits]) -> Text {
  id = staff.send(Server.catalog.add(Bone { ..sample_bone(name), species, shape }))
  for limits in molds { staff.send(Server.molds.add(id, limits)) }
  id
}

fn order(customer: TestClient, institution: Str, bone_id: Str, quality: Quality, quantity: Int) {
  checkout = Checkout { institution, address: "12 Cave Road\nNaracoorte SA 5271" }
  _ = buy(customer, bone_id, quality, quantity, checkout: checkout)
}

// A few days at a busy site. Returns the admin, a teacher and the id of the skull.
pub fn busy_site() -> (TestClient, TestClient, Text) {
  (admin, teacher, curator) = (signed_in("admin"), joined("Tess"), joined("Carl"))
  jaw = add(admin, "Diprotodon jaw", "Diprotodon optatum", :jaw, [
    Limits { expected: 12, sharp: 2 },
  ])
  skull = add(admin, "Marsupial lion skull", "Thylacoleo carnifex", :skull, [
    Limits { expected: 16, sharp: 6 },
  ])
  claw = add(admin, "Marsupial tapir claw", "Palorchestes azael", :claw, [])
  _ = add(admin, "Giant wombat molar", "Phascolonus gigas", :tooth, [
    Limits { expected: 30, sharp: 8 },
  ])

  order(teacher, "Naracoorte High", jaw, :display, 4)
  order(teacher, "Naracoorte High", skull, :display, 12)
  order(curator, "Flinders University", skull, :study, 4)
  order(curator, "Flinders University", claw, :study, 1)
  wait(26h)
  pour(admin, jaw, [:good, :failed, :good])
  pour(admin, skull, [:good, :failed, :good])
  (admin, teacher, skull)
}

test "the bench adds up the work, and puts study pours first" with scenarios, test_tabs {
  play(() => {
    tab = busy_site().0.open_tab("/bench")

    // The jaw has 3 display casts to pour, and the skull has 2 for study and 10 for display.
    expect tab.texts(css(".stats dd")) == ["15", "3", "3", "1"]
    expect pour_next(tab)
      == ["Marsupial lion skull · Mold 1, cast 4", "Diprotodon jaw · Mold 1, cast 4"]
    expect tab.texts(css(".job .tag a")) == ["Flinders University (1003)", "Naracoorte High (1001)"]
    expect tab.texts(css(".shortages a")) == ["Marsupial lion skull", "Marsupial tapir claw"]
    expect tab.texts(css(".shortages .badge")) == ["2 display", "1 study"]
    expect tab.texts(css(".parcels small"))
      == ["1 × Diprotodon jaw, display", "2 × Marsupial lion skull, study"]
    expect tab.texts(css(".bones small")) == [
      "Mold 1: 9 casts left, none sharp",
      "Mold 1: 13 casts left, 3 sharp",
      "No mold in use",
      "Mold 1: 30 casts left, 8 sharp",
    ]
  })
}

test "a customer is refused every screen of the bench" with scenarios, test_tabs {
  play(() => {
    tab = joined("ann").open_tab(each("/bench", "/bench/new-bone", "/all-orders", "/people"))
    expect tab.is_visible("You don't have permission to do that.")
  })
}
