import calls { Edit }
import tasks
import server/scenarios { anonymous, kill, start }
import ./account { joined, signed_in }
import ./catalog
import ./helpers { add_bone, available, contents, fill, open_shop }
import ./main { play }
import ./samples { item_key, sample_bone }

test "a basket shows its prices and what would wait, lasts, and reserves nothing" with scenarios {
  play(() => {
    (shop, ann) = (open_shop(:low), joined("ann"))
    fill(ann, [(shop.skull, :display, 2), (shop.jaw, :display, 3), (shop.claw, :display, 1)])
    kill()
    start([])
    expect contents(ann) == [
      "2 display Skull for 191.00, 0 waiting",
      "3 display Jaw for 120.00, 0 waiting",
      "1 display Claw for 15.00, 1 waiting",
    ]
    expect ann.send(Server.basket.mine()).total == 326 and available(shop.skull) == [4, 6]
  })
}

test "a basket's study item takes its places first, though it was added last" with scenarios {
  play(() => {
    (shop, ann) = (open_shop(:low), joined("ann"))
    fill(ann, [(shop.jaw, :display, 4), (shop.jaw, :study, 2)])
    expect contents(ann)
      == ["4 display Jaw for 160.00, 1 waiting", "2 study Jaw for 240.00, 0 waiting"]
    expect ann.send(Server.basket.mine()).total == 400

    // A study cast that has to wait takes no place, and nor does one that has a saved cast.
    fill(ann, [(shop.jaw, :study, 1), (shop.skull, :display, 6), (shop.skull, :study, 4)])
    expect ann.send(Server.basket.mine()).items.map(it => it.waiting) == [1, 1, 0, 0]
  })
}

test "adding the same bone and quality raises its quantity, as far as thirty" with scenarios {
  play(() => {
    (shop, ann) = (open_shop(:low), joined("ann"))
    fill(ann, [(shop.jaw, :display, 12), (shop.jaw, :display, 8)])
    expect fill(ann, [(shop.jaw, :display, 11)]) fails e and e.message.contains("has 20 of these")
    expect contents(ann) == ["20 display Jaw for 800.00, 15 waiting"]
    fill(ann, [(shop.jaw, :display, 10)])
    expect contents(ann) == ["30 display Jaw for 1200.00, 25 waiting"]
  })
}

test "a basket holds ten items, even if twelve are added at once" with scenarios {
  play(() => {
    (admin, ann) = (signed_in("admin"), joined("ann"))
    bones = List.filled_by(6, i => add_bone(admin, "Bone {i}"))
    replies = tasks.map_index(
      12,
      i => ann.post_call(Server.basket.add(bones[i / 2], Quality.all[i % 2], 1)),
    )
    expect replies.count(reply => reply.contains("10 items at most")) == 2

    // One that's there already can still be raised.
    first = copy ann.send(Server.basket.mine()).items[0].item
    fill(ann, [(first.bone_id, first.quality, 1)])
    expect ann.send(Server.basket.mine()).items.map(it => it.quantity)
      == [2, 1, 1, 1, 1, 1, 1, 1, 1, 1]
  })
}

test "an item is changed or removed by its own customer, and nobody else sees it" with scenarios {
  play(() => {
    (shop, ann, bo) = (open_shop(:low), joined("ann"), joined("bo"))
    fill(ann, [(shop.skull, :study, 1), (shop.jaw, :display, 3), (shop.jaw, :study, 1)])
    (skull, jaw) = (item_key(shop.skull, :study), item_key(shop.jaw, :display))
    for other in [bo, shop.admin] {
      expect contents(other) == []
      expect other.send(Server.basket.set_quantity(jaw, 9)) fails e
        and e.message.contains("no longer")
      other.send(Server.basket.remove(jaw))
    }

    ann.send(Server.basket.set_quantity(jaw, 2))
    ann.send(Server.basket.remove(skull))
    expect contents(ann)
      == ["2 display Jaw for 80.00, 0 waiting", "1 study Jaw for 120.00, 0 waiting"]
  })
}

test "a basket takes no bone that's off sale or unlisted, and a visitor has none" with scenarios {
  play(() => {
    (shop, ann) = (open_shop(:low), joined("ann"))
    withdrawn = Bone { ..sample_bone("Skull"), is_on_sale: false }
    _ = shop.admin.send(Server.catalog.update(shop.skull, Edit.of(sample_bone("Skull"), withdrawn)))
    expect fill(ann, [(shop.skull, :study, 1)]) fails e
      and e.message == "Skull has been taken off sale."
    expect fill(ann, [("no-bone", :study, 1)]) fails e and e.kind is :not_found
    expect fill(anonymous(), [(shop.jaw, :study, 1)]) fails e and e.kind is :signed_out
  })
}
