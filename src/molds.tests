import test_tabs { BrowserTab, css, open_tab }
import server/scenarios { TestClient }
import ./account { joined, signed_in }
import ./catalog { add_bone }
import ./main { play }

// Lists a skull with one mold, and returns the bone's id.
pub fn add_skull(
  preparator: TestClient,
  expected: Int,
  sharp: Int,
  saves_sharp: Bool = false,
) -> Text {
  skull = add_bone(preparator, "Skull")
  preparator.send(Server.molds.add(skull, Limits { expected, sharp, saves_sharp }))
  skull
}

// The numbers of the cells that are drawn with this class.
pub fn cells(tab: BrowserTab, class: Str) -> Text { tab.texts(css(".strip .{class}")).join(" ") }

test "a preparator lists a mold, and the catalog counts its casts" with scenarios, test_tabs {
  play(() => {
    admin = signed_in("admin")
    tab = admin.open_tab("/bench/bones/{add_bone(admin, "Skull")}")
    catalog = open_tab("/", browser: "visitor")
    expect catalog.texts(css(".offer .stock")) == ["Waiting list", "Waiting list"]

    tab.click("New mold")
    tab.type("Expected casts", "7")
    tab.type("Sharp casts", "8")
    tab.click("List the mold")
    expect tab.is_visible("A mold can't have more sharp casts than casts.")
    tab.type("Sharp casts", "2")
    tab.click("List the mold")
    expect tab.is_visible("7 casts left, 2 sharp")
    expect cells(tab, "use-saved") == "1 2" and cells(tab, "use-free") == "3 4 5 6 7"
    expect cells(tab, "sharp") == "1 2"

    catalog.reload()
    expect catalog.texts(css(".offer .stock")) == ["2 left", "5 left"]
  })
}

test "only staff can list a mold, and only for a bone that exists" with scenarios {
  play(() => {
    (admin, limits) = (signed_in("admin"), Limits { expected: 5, sharp: 1 })
    skull = add_bone(admin, "Skull")
    expect joined("ann").send(Server.molds.add(skull, limits)) fails e and e.kind is :forbidden
    expect admin.send(Server.molds.add("no-bone", limits)) fails e and e.kind is :not_found
  })
}
