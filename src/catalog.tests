import test_tabs { css, open_tab }
import server/scenarios { anonymous }
import ./account { joined, signed_in }
import ./helpers { add_bone }
import ./main { play }
import ./samples { sample_bone }

test "a visitor sees the bones that are on sale, and no others" with scenarios, test_tabs {
  play(() => {
    admin = signed_in("admin")
    _ = add_bone(admin, "Skull")
    _ = admin.send(Server.catalog.add(Bone { ..sample_bone("Jaw"), is_on_sale: false }))
    expect open_tab("/").texts(css("main h2")) == ["Skull"]
  })
}

test "only staff can add or change a bone" with scenarios {
  play(() => {
    (skull, ann) = (add_bone(signed_in("admin"), "Skull"), joined("ann"))
    free = Edit.of(sample_bone("Skull"), Bone { ..sample_bone("Skull"), study_price: 0 })
    expect ann.send(Server.catalog.update(skull, free)) fails e and e.kind is :forbidden
    expect add_bone(ann, "Jaw") fails e and e.kind is :forbidden
    expect add_bone(anonymous(), "Jaw") fails e and e.kind is :signed_out
  })
}

test "a search finds a bone by its name or its species, with both prices"
    with scenarios, test_tabs {
  play(() => {
    admin = signed_in("admin")
    _ = add_bone(admin, "Skull")
    _ = admin.send(Server.catalog.add(Bone { ..sample_bone("Jaw"), species: "Diprotodon" }))
    tab = open_tab("/")
    tab.type("Search", each("jaw", "dipro"))
    expect tab.texts(css("main h2")) == ["Jaw"]
    expect tab.texts(css(".offer b")) == ["$240.00", "$95.50"]
  })
}

test "a preparator lists a bone, and later takes it off sale" with scenarios, test_tabs {
  play(() => {
    tab = signed_in("admin").open_tab("/sign-in")
    tab.click("List a bone")
    tab.type("Name", "Giant wombat tooth")
    tab.type("Species", "Phascolonus gigas")
    tab.type("Study price ($)", "-5")
    tab.type("Display price ($)", "19.95")
    tab.click("Save")
    expect tab.is_visible("Enter a price from $0 to $100,000.")
    tab.type("Study price ($)", "60")
    tab.click("Save")
    expect open_tab("/", browser: "visitor").texts(css(".offer b")) == ["$60.00", "$19.95"]

    tab.click("Edit")
    tab.click("On sale")
    tab.click("Save")
    expect tab.is_visible("Phascolonus gigas · Off sale")
    expect open_tab("/", browser: "visitor").is_visible("No bones are on sale yet.")
  })
}
