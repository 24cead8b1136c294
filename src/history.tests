import calls { Edit }
import test_tabs { css }
import server/scenarios
import ../share/mold_limits { Limits }
import ./account { joined, signed_in }
import ./helpers { add_skull, buy, edit_bone, open_shop, pour, story }
import ./main { play }
import ./molds { Effects, Setup }

test "an order's history tells of each thing that moved its casts, and nothing else"
    with scenarios {
  play(() => {
    (admin, ann, bo) = (signed_in("admin"), joined("ann"), joined("bo"))
    skull = add_skull(admin, 4, 1)
    (anns, bos) = (buy(ann, skull, :display, 1), buy(bo, skull, :display, 4))
    pour(admin, skull, [:failed, :good])
    admin.send(Server.molds.add(skull, Limits { expected: 3, sharp: 0 }))

    was = Setup { limits: Limits { expected: 4, sharp: 1, saves_sharp: false }, is_retired: false }
    _ = admin.send(Server.molds.revise(skull, 0, Effects { pushed_off: 2 }, Edit.of(was, Setup {
      ..was,
      is_retired: true,
    })))

    admin.send(Server.molds.write_off(skull, 0, 2))

    expect story(ann, anns) == [
      "Ordered, with 1 cast accepted.\n1 × Skull, display",
      "1 cast made.\n1 × Skull, display",
      "1 cast had to be written off, and will be replaced.\n1 × Skull, display",
    ]
    expect story(bo, bos) == [
      "Ordered, with 3 casts accepted and 1 waiting for a new mold.\n4 × Skull, display (1 waiting)",
      "A pour failed, so 1 cast must wait for a new mold.\n1 × Skull, display",
      "Found a place on a mold for 2 casts.\n2 × Skull, display",
      "A mold wore out sooner than expected, so 1 cast moved to another mold.\n1 × Skull, display",
      "A mold wore out sooner than expected, so 1 cast must wait for a new mold.\n1 × Skull, display",
    ]
  })
}

test "old news keeps a bone's old name, and the order keeps its price" with scenarios, test_tabs {
  play(() => {
    (shop, ann) = (open_shop(:full), joined("ann"))
    order = buy(ann, shop.jaw, :display, 2)
    edit_bone(shop.admin, shop.jaw, bone => {
      bone.name = "Mandible"
      bone.display_price = 50
    })

    pour(shop.admin, shop.jaw, [:good])
    tab = ann.open_tab("/orders/{order}")
    expect tab.texts(css(".item h2")) == ["2 × Mandible, display"]
    expect tab.texts(css(".total")) == ["$80.00"]
    expect tab.texts(css(".history .prose"))
      == ["1 cast made. 1 × Mandible, display", "Ordered, with 2 casts accepted. 2 × Jaw, display"]
    expect shop.admin.open_tab("/bench").texts(css(".parcels small")) == ["1 × Mandible, display"]
  })
}
