import calls
import random
import tasks
import test_tabs { role }
import server/scenarios { TestClient, anonymous, kill, start, wait }
import ./account { joined, signed_in }
import ./helpers {
  add_bone, available, contents, edit_bone, fill, open_shop, place_by_form, type_delivery,
}
import ./main { play }
import ./samples { item_key }
import ./tracking

test "a basket shows its prices and what would wait, lasts, and reserves nothing" with scenarios {
  play(() => {
    (shop, ann) = (open_shop(:low), joined("ann"))
    fill(ann, [(shop.skull, :display, 2), (shop.jaw, :display, 3), (shop.claw, :display, 1)])
    kill()
    start([])
    expect contents(ann) == [
      "2 display Skull for 191.00, 0 waiting",
      "3 display Jaw for 120.00, 0 waiting",
      "1 display Claw for 15.00, 1 waiting",
    ]
    expect ann.send(Server.basket.mine()).total == 326 and available(shop.skull) == [4, 6]
  })
}

test "a basket's study item takes its places first, though it was added last" with scenarios {
  play(() => {
    (shop, ann) = (open_shop(:low), joined("ann"))
    fill(ann, [(shop.jaw, :display, 4), (shop.jaw, :study, 2)])
    expect contents(ann)
      == ["4 display Jaw for 160.00, 1 waiting", "2 study Jaw for 240.00, 0 waiting"]
    expect ann.send(Server.basket.mine()).total == 400

    // A study cast that has to wait takes no place, and nor does one that has a saved cast.
    fill(ann, [(shop.jaw, :study, 1), (shop.skull, :display, 6), (shop.skull, :study, 4)])
    expect ann.send(Server.basket.mine()).items.map(it => it.waiting) == [1, 1, 0, 0]
  })
}

test "adding the same bone and quality raises its quantity, as far as thirty" with scenarios {
  play(() => {
    (shop, ann) = (open_shop(:low), joined("ann"))
    fill(ann, [(shop.jaw, :display, 12), (shop.jaw, :display, 8)])
    expect fill(ann, [(shop.jaw, :display, 11)]) fails e and e.message.contains("has 20 of these")
    expect contents(ann) == ["20 display Jaw for 800.00, 15 waiting"]
    fill(ann, [(shop.jaw, :display, 10)])
    expect contents(ann) == ["30 display Jaw for 1200.00, 25 waiting"]
  })
}

test "a basket holds ten items, even if twelve are added at once" with scenarios {
  play(() => {
    (admin, ann) = (signed_in("admin"), joined("ann"))
    bones = List.filled_by(6, i => add_bone(admin, "Bone {i}"))
    replies = tasks.map_index(
      12,
      i => ann.post_call(Server.basket.add(bones[i / 2], Quality.all[i % 2], 1)),
    )
    expect replies.count(reply => reply.contains("10 items at most")) == 2

    // One that's there already can still be raised.
    first = copy ann.send(Server.basket.mine()).items[0].item
    fill(ann, [(first.bone_id, first.quality, 1)])
    expect ann.send(Server.basket.mine()).items.map(it => it.quantity)
      == [2, 1, 1, 1, 1, 1, 1, 1, 1, 1]
  })
}

test "an item is changed or removed by its own customer, and nobody else sees it" with scenarios {
  play(() => {
    (shop, ann, bo) = (open_shop(:low), joined("ann"), joined("bo"))
    fill(ann, [(shop.skull, :study, 1), (shop.jaw, :display, 3), (shop.jaw, :study, 1)])
    (skull, jaw) = (item_key(shop.skull, :study), item_key(shop.jaw, :display))
    for other in [bo, shop.admin] {
      expect contents(other) == []
      expect other.send(Server.basket.set_quantity(jaw, 9)) fails e
        and e.message.contains("no longer")
      other.send(Server.basket.remove(jaw))
    }

    ann.send(Server.basket.set_quantity(jaw, 2))
    ann.send(Server.basket.remove(skull))
    expect contents(ann)
      == ["2 display Jaw for 80.00, 0 waiting", "1 study Jaw for 120.00, 0 waiting"]
  })
}

test "a basket takes no bone that's off sale or unlisted, and a visitor has none" with scenarios {
  play(() => {
    (shop, ann) = (open_shop(:low), joined("ann"))
    edit_bone(shop.admin, shop.skull, bone => bone.is_on_sale = false)
    expect fill(ann, [(shop.skull, :study, 1)]) fails e
      and e.message == "Skull has been taken off sale."
    expect fill(ann, [("no-bone", :study, 1)]) fails e and e.kind is :not_found
    expect fill(anonymous(), [(shop.jaw, :study, 1)]) fails e and e.kind is :signed_out
  })
}

// ## The quantity box, on a link that's slow or down

const jaws = "How many of Jaw, display"

fn saved(customer: TestClient) -> List<Int> {
  customer.send(Server.basket.mine()).items.map(it => Int(it.quantity))
}

fn ordered(customer: TestClient) -> List<Int> {
  customer.send(Server.tracking.one(1001)).summary.items.map(it => it.quantity)
}

test "on a slow link, every key press in the quantity counts" with scenarios, test_tabs {
  play(() => {
    (shop, ann) = (open_shop(:full), joined("ann"))
    fill(ann, [(shop.jaw, :display, 2)])
    tab = ann.open_tab("/basket")
    for quantity in 3..=8 {
      tab.set_network(:late_request(300ms), optional: true)
      tab.press_in(jaws, "down")
      expect tab.value(jaws) == "{quantity}"
      wait(150ms)
      expect tab.value(jaws) == "{quantity}"
    }

    wait(5s)
    expect tab.value(jaws) == "8" and saved(ann) == [8]
    place_by_form(tab)
    wait(5s)
    expect ordered(ann) == [8]
  })
}

test "a quantity that can't be saved goes back to the saved one, and the page says so"
    with scenarios, test_tabs {
  play(() => {
    (shop, ann) = (open_shop(:full), joined("ann"))
    fill(ann, [(shop.jaw, :display, 2)])
    tab = ann.open_tab("/basket")
    tab.press_in(jaws, "down")
    tab.set_network(:offline)
    for _ in 0..3 { tab.press_in(jaws, "down") }
    expect tab.value(jaws) == "6" and tab.is_disabled("Place order")
    wait(40s)
    expect tab.value(jaws) == "3"
    expect tab.has_text(role(:alert), "{jaws}: The server can't be reached.")

    tab.set_network(:ok)
    wait(15s)
    expect saved(ann) == [3]
    place_by_form(tab)
    expect ordered(ann) == [3]
  })
}

test "whatever the link does, the boxes and then the order have what was last chosen" (seed: u32)
    with scenarios, test_tabs {
  set_time_limit(5m)
  play(() => {
    (shop, ann) = (open_shop(:full), joined("ann"))
    fill(ann, [(shop.jaw, :display, 15), (shop.skull, :study, 15)])
    (tab, boxes) = (ann.open_tab("/basket"), [jaws, "How many of Skull, study"])
    type_delivery(tab)

    var rng = random.new(seed), chosen: List<Int> = [15, 15]
    for _ in 0..8 {
      delay = Duration.from_ms(rng.below(1500))
      tab.set_network(
        match rng.below(8) {
          0 => :lost_request(1)
          1 => :lost_reply(1)
          2 => :repeat(delay)
          3..=4 => :late_reply(delay)
          else => :late_request(delay)
        },
        optional: true,
      )

      (at, is_more) = (rng.below(2), rng.below(3) > 0)
      tab.press_in(boxes[at], if is_more { "down" } else { "up" })
      chosen[at] += if is_more { 1 } else { -1 }
      wait(Duration.from_ms(rng.below(400)))
      expect boxes.map(box => tab.value(box)) == chosen.map(it => "{it}")
    }

    // She orders as soon as the page lets her.
    while tab.is_disabled("Place order") {
      wait(200ms)
      expect boxes.map(box => tab.value(box)) == chosen.map(it => "{it}")
    }

    tab.click("Place order")
    wait(15s)
    expect ordered(ann) == chosen
  })
}
