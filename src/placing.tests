// Placing an order. Its limits are in order_limits.tests, and its form in delivery.tests.
import calls
import tasks
import test_tabs { css }
import server/scenarios { anonymous, checkpoint, kill, start, wait }
import ../share/bone { Bone }
import ../share/mold_limits { Limits }
import ./account { joined, signed_in }
import ./helpers {
  add_by_form, add_skull, available, buy, buying, cancel, casts_of, contents, edit_bone, fill,
  numbers, open_shop, place_by_form, placing, status, type_delivery,
}
import ./main { play }
import ./molds
import ./samples { sample_bone }
import ./tracking

test "a basket becomes one order, with one number and one email" with scenarios {
  play(() => {
    (shop, ann, bo) = (open_shop(:low), joined("ann"), joined("bo"))
    fill(ann, [(shop.skull, :display, 2), (shop.jaw, :display, 3), (shop.claw, :display, 1)])
    since = checkpoint()
    expect ann.send(placing(ann)) == 1001
    expect numbers(ann, 1001) == [[5, 6], [1, 2, 3], [0]]
    expect status(ann, 1001) == "Waiting for a mold, $326.00"
    expect contents(ann) == [] and ann.send(Server.tracking.mine()).size == 1
    expect ann.send(placing(ann)) fails e and e.message == "Your basket is empty."
    expect bo.send(Server.tracking.one(1001)) fails e and e.kind is :not_found

    wait(1m)
    expect since.outgoing_calls("MAIL") is [mail]
      and mail.body.lines()[..5] == [
        "Ordered, with 5 casts accepted and 1 waiting for a new mold.",
        "2 × Skull, display",
        "3 × Jaw, display",
        "1 × Claw, display (1 waiting)",
        "Total: $326.00",
      ]
  })
}

test "a bone's study item takes its places first, and the bench tells the two apart"
    with scenarios, test_tabs {
  play(() => {
    (shop, ann) = (open_shop(:low), joined("ann"))
    fill(ann, [(shop.jaw, :display, 4), (shop.jaw, :study, 3)])
    expect numbers(ann, ann.send(placing(ann))) == [[3, 4, 5, 0], [1, 2, 0]]

    tab = shop.admin.open_tab("/bench/bones/{shop.jaw}")
    expect tab.texts(css(".queue .casts")) == ["Casts 1–2", "Casts 3–5"]
    for list in ["queue", "waiting"] {
      expect tab.texts(css(".{list} .badge")) == ["Study", "Display"]
    }
  })
}

test "a later study order goes first, and takes only what's free" with scenarios {
  play(() => {
    (skull, school, museum) = (add_skull(signed_in("admin"), 3, 3), joined("ann"), joined("bo"))
    display = buy(school, skull, :display, 2)
    study = buy(museum, skull, :study, 3)
    expect casts_of(school, display) == [:booked(0, 2, 1), :booked(0, 3, 2)]
    expect casts_of(museum, study) == [:booked(0, 1, 0), :waiting(0), :waiting(1)]
  })
}

test "nothing is ordered if more of one item would wait than was shown" with scenarios {
  play(() => {
    (shop, ann, bo) = (open_shop(:low), joined("ann"), joined("bo"))
    fill(ann, [(shop.skull, :display, 2), (shop.jaw, :display, 5)])
    as_shown = placing(ann)
    expect buy(bo, shop.jaw, :display, 1) == 1001
    expect ann.send(as_shown) fails e
      and e.message.contains("Jaw")
      and not e.message.contains("Skull")
    expect contents(ann)
      == ["2 display Skull for 191.00, 0 waiting", "5 display Jaw for 200.00, 1 waiting"]
    expect available(shop.skull) == [4, 6]

    expect ann.send(placing(ann)) == 1002
    expect numbers(ann, 1002) == [[5, 6], [2, 3, 4, 5, 0]] and numbers(bo, 1001) == [[1]]
  })
}

test "one item that waits less doesn't excuse another that waits more" with scenarios {
  play(() => {
    (shop, ann) = (open_shop(:low), joined("ann"))
    fill(ann, [(shop.claw, :display, 2), (shop.jaw, :display, 5)])
    (as_shown, is_beaten) = (placing(ann), each(false, true))
    shop.admin.send(Server.molds.add(shop.claw, Limits { expected: 5, sharp: 0 }))
    if is_beaten { _ = buy(joined("bo"), shop.jaw, :display, 1) }
    expect ann.post_call(as_shown).status() == if is_beaten { 400 } else { 200 }
  })
}

test "nobody orders at a price that has changed, or a bone that's off sale" with scenarios {
  play(() => {
    (admin, ann) = (signed_in("admin"), joined("ann"))
    skull = add_skull(admin, 10, 4)
    at_old_price = buying(ann, skull, :study, 1)
    edit_bone(admin, skull, bone => bone.study_price = 900)
    expect ann.send(at_old_price) fails e and e.message.contains("price or details of Skull")

    edit_bone(admin, skull, bone => bone = Bone { ..sample_bone("Skull"), is_on_sale: false })
    expect ann.send(placing(ann)) fails e
      and e.message.starts_with("Skull (study) has been taken off sale.")
    expect available(skull) == [4, 10]
  })
}

test "nothing is ordered if one bone has changed or is off sale, and the refusal names it"
    with scenarios {
  play(() => {
    (shop, ann, was) = (open_shop(:low), joined("ann"), sample_bone("Skull"))
    fill(ann, [(shop.jaw, :display, 1), (shop.skull, :display, 2)])
    as_shown = placing(ann)
    changed = each(Bone { ..was, description: "Now in resin." }, Bone { ..was, is_on_sale: false })
    edit_bone(shop.admin, shop.skull, bone => bone = changed)
    expect ann.send(as_shown) fails e
      and e.message.contains("Skull")
      and not e.message.contains("Jaw")
    expect contents(ann).size == 2 and available(shop.jaw) == [2, 5]
  })
}

test "nothing is ordered if the basket has been changed in another window" with scenarios {
  play(() => {
    (shop, ann) = (open_shop(:low), joined("ann"))
    fill(ann, [(shop.jaw, :display, 1)])
    as_shown = placing(ann)
    fill(ann, [(each(shop.jaw, shop.skull), :display, 1)])
    expect ann.send(as_shown) fails e and e.message.contains("Your basket has changed")
  })
}

test "a visitor can't order" with scenarios {
  play(() => {
    (skull, ann) = (add_skull(signed_in("admin"), 10, 4), joined("ann"))
    expect anonymous().send(buying(ann, skull, :study, 1)) fails e and e.kind is :signed_out
  })
}

test "five schools race for three casts, and exactly three get one" with scenarios {
  play(() => {
    simulate(only: [], () => {
      skull = add_skull(signed_in("admin"), 3, 0)
      schools = ["ann", "bo", "cy", "di", "ed"].map(name => joined(name))
      orders = schools.map(school => buying(school, skull, :display, 1))
      replies = tasks.map_index(schools.size, i => schools[i].post_call(orders[i]))
      expect replies.count(reply => reply.status() == 200) == 3
      expect replies.count(reply => reply.contains("1 of yours would wait")) == 2
    })
  })
}

test "of two sets that race for the last casts, one is ordered whole and the other not at all"
    with scenarios {
  play(() => {
    (shop, schools) = (open_shop(:low), [joined("ann"), joined("bo")])
    fill(schools[0], [(shop.skull, :display, 2), (shop.jaw, :display, 3)])
    fill(schools[1], [(shop.jaw, :display, 3), (shop.skull, :display, 2)])
    orders = schools.map(school => placing(school))
    simulate(only: [], () => {
      // Each school presses twice.
      replies = tasks.map_index(4, i => schools[i % 2].post_call(orders[i % 2]))
      expect replies.map(reply => reply.status()).sorted() == [200, 400, 400, 400]
      expect available(shop.skull) == [4, 4] and available(shop.jaw) == [2, 2]
      expect schools.map(school => contents(school).size).sorted() == [0, 2]
    })
  })
}

test "an order is placed once, even if the server crashes or its disk fails" with scenarios {
  play(() => {
    skull = add_skull(signed_in("admin"), 10, 4)
    ann = joined("ann")
    (call, same_key) =
      (buying(ann, skull, :study, 3), ann.with_header("idempotency-key", "first-order"))
    _ = simulate(() => same_key.post_call(call))
    expect same_key.send(call) == 1001
    kill()
    start([])
    expect available(skull) == [1, 7]
  })
}

// ## Through the page

test "a customer fills a basket, changes it and orders it, and each list has one row"
    with scenarios, test_tabs {
  play(() => {
    shop = open_shop(:low)
    tab = joined("ann").open_tab("/basket")
    expect tab.is_visible("Your basket is empty.")
    add_by_form(tab, "Skull", :display, 2)
    add_by_form(tab, "Skull", :study, 1)
    add_by_form(tab, "Jaw", :display, 20)
    add_by_form(tab, "Jaw", :display, 11)
    expect tab.is_visible("Your basket has 20 of these already, and may have 30 at most.")
    add_by_form(tab, "Claw", :display, 1)
    tab.reload()
    expect tab.value("How many of Jaw, display") == "20"
    tab.type("How many of Jaw, display", "3")
    tab.click("Remove Skull, study")

    expect tab.texts(css(".basket .price")) == ["$191.00", "$120.00", "$15.00"]
    expect tab.texts(css(".basket .status"))
      == ["None would wait", "None would wait", "1 would wait for a new mold"]
    expect tab.is_visible("Total $326.00")
    place_by_form(tab)
    expect tab.texts(css(".item h2"))
      == ["2 × Skull, display", "3 × Jaw, display", "1 × Claw, display"]
    expect tab.texts(css(".item .tally")) == [
      "0 sent, 0 made, 2 booked, 0 waiting",
      "0 sent, 0 made, 3 booked, 0 waiting",
      "0 sent, 0 made, 0 booked, 1 waiting",
    ]
    expect tab.texts(css(".total")) == ["$326.00"]

    tab.click("My orders")
    expect tab.texts(css("main li a"))
      == ["2 × Skull, display · 3 × Jaw, display · 1 × Claw, display"]
    office = shop.admin.open_tab("/all-orders")
    expect office.texts(css(".row-link")) == ["1001"] and office.is_visible("5 to pour, 1 waiting")
  })
}

test "someone who is beaten to the last cast is asked before they're made to wait"
    with scenarios, test_tabs {
  play(() => {
    (skull, ann, bo) = (add_skull(signed_in("admin"), 8, 1), joined("ann"), joined("bo"))
    tab = ann.open_tab("/")
    add_by_form(tab, "Skull", :study, 1)
    type_delivery(tab)
    tab.set_network(:late_request(2s))
    tab.click("Place order")
    _ = buy(bo, skull, :study, 1)
    tab.set_network(:ok)
    wait(10s)
    expect tab.has_text(css("form"), "Nothing was ordered.")
    expect tab.is_visible("1 would wait for a new mold")
    tab.click("Place order")
    tab.click("Casts of Skull, study")
    expect tab.is_visible("Number 1 in line")
  })
}

test "a change that the basket has only just shown stops the order once, and is named"
    with scenarios, test_tabs {
  play(() => {
    (shop, ann) = (open_shop(:low), joined("ann"))
    fill(ann, [(shop.skull, :display, 2), (shop.jaw, :display, 5)])
    tab = ann.open_tab("/basket")
    _ = buy(joined("bo"), shop.jaw, :display, 1)
    edit_bone(shop.admin, shop.skull, bone => bone.display_price = 100)
    wait(15s)
    expect tab.is_visible("Total $400.00")

    place_by_form(tab)
    expect tab.has_text(css("form"), "The price or details of Skull (display) have changed.")
    expect tab.has_text(css("form"), "Fewer casts of Jaw (display) are left")
    tab.click("Place order")
    expect status(ann, 1002) == "Waiting for a mold, $400.00"
  })
}

test "once the basket has shown that fewer would wait, the order isn't placed on more"
    with scenarios, test_tabs {
  play(() => {
    (shop, ann, bo) = (open_shop(:low), joined("ann"), joined("bo"))
    bos = buy(bo, shop.jaw, :display, 1)
    fill(ann, [(shop.jaw, :display, 5)])
    tab = ann.open_tab("/basket")
    expect tab.is_visible("1 would wait for a new mold")
    type_delivery(tab)
    cancel(bo, bos)
    wait(15s)
    expect tab.is_visible("None would wait")

    // Bo orders again while hers is on its way.
    tab.set_network(:late_request(2s))
    tab.click("Place order")
    _ = buy(bo, shop.jaw, :display, 1)
    wait(10s)
    expect tab.has_text(
      css("form"),
      "so 1 of yours would wait for a new mold. Nothing was ordered.",
    )
  })
}
