import test_tabs { css, open_tab }
import server/scenarios { anonymous }
import ./account { joined, signed_in }
import ./helpers {
  add_bone, buy, casts_of, edit_bone, fill, open_shop, place_by_form, pour, send_parcel,
}
import ./main { play }
import ./samples { sample_bone }

test "a visitor sees the bones that are on sale, and no others" with scenarios, test_tabs {
  play(() => {
    admin = signed_in("admin")
    _ = add_bone(admin, "Skull")
    _ = admin.send(Server.catalog.add(Bone { ..sample_bone("Jaw"), is_on_sale: false }))
    expect open_tab("/").texts(css("main h2")) == ["Skull"]
  })
}

test "only staff can add or change a bone" with scenarios {
  play(() => {
    (skull, ann) = (add_bone(signed_in("admin"), "Skull"), joined("ann"))
    free = Edit.of(sample_bone("Skull"), Bone { ..sample_bone("Skull"), study_price: 0 })
    expect ann.send(Server.catalog.update(skull, free)) fails e and e.kind is :forbidden
    expect add_bone(ann, "Jaw") fails e and e.kind is :forbidden
    expect add_bone(anonymous(), "Jaw") fails e and e.kind is :signed_out
  })
}

test "a search finds a bone by its name or its species, with both prices"
    with scenarios, test_tabs {
  play(() => {
    admin = signed_in("admin")
    _ = add_bone(admin, "Skull")
    _ = admin.send(Server.catalog.add(Bone { ..sample_bone("Jaw"), species: "Diprotodon" }))
    tab = open_tab("/")
    tab.type("Search", each("jaw", "dipro"))
    expect tab.texts(css("main h2")) == ["Jaw"]
    expect tab.texts(css(".offer b")) == ["$240.00", "$95.50"]
  })
}

test "a preparator lists a bone, and later takes it off sale" with scenarios, test_tabs {
  play(() => {
    tab = signed_in("admin").open_tab("/sign-in")
    tab.click("List a bone")
    tab.type("Name", "Giant wombat tooth")
    tab.type("Species", "Phascolonus gigas")
    tab.type("Study price ($)", "-5")
    tab.type("Display price ($)", "19.95")
    tab.click("Save")
    expect tab.is_visible("Enter a price from $0 to $100,000.")
    tab.type("Study price ($)", "60")
    tab.click("Save")
    expect open_tab("/", browser: "visitor").texts(css(".offer b")) == ["$60.00", "$19.95"]

    tab.click("Edit")
    tab.click("On sale")
    tab.click("Save")
    expect tab.is_visible("Phascolonus gigas · Off sale")
    expect open_tab("/", browser: "visitor").is_visible("No bones are on sale yet.")
  })
}

test "a bone that's off sale stays in a basket, and its open orders carry on"
    with scenarios, test_tabs {
  play(() => {
    (shop, ann, bo) = (open_shop(:full), joined("ann"), joined("bo"))
    anns = buy(ann, shop.jaw, :display, 1)
    fill(bo, [(shop.jaw, :display, 1)])
    edit_bone(shop.admin, shop.jaw, bone => bone.is_on_sale = false)

    tab = bo.open_tab("/bones/{shop.jaw}")
    expect tab.is_visible("This bone isn't on sale at the moment.")
    expect not tab.is_visible("Add to basket")
    tab.click("Basket")
    expect tab.texts(css(".basket .status")) == ["Off sale"]
    place_by_form(tab)
    expect tab.has_text(css("form"), "Jaw (display) has been taken off sale. Nothing was ordered.")

    pour(shop.admin, shop.jaw, [:good])
    send_parcel(shop.admin, anns)
    expect casts_of(ann, anns) == [:sent(0, 1)]

    edit_bone(shop.admin, shop.jaw, bone => bone.is_on_sale = true)
    tab.reload()
    tab.click("Place order")
    expect casts_of(bo, 1002) == [:booked(0, 2, 0)]
  })
}
