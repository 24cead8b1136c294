// Ordering a basket of several items.
import calls { Edit }
import tasks
import test_tabs { css }
import server/scenarios { checkpoint, wait }
import ../share/bone { Bone }
import ../share/limits { Limits }
import ./account { joined }
import ./basket
import ./catalog
import ./helpers { add_by_form, available, buy, cancel, contents, fill, numbers, open_shop, place_by_form, placing, status }
import ./main { play }
import ./molds
import ./samples { item_key, sample_bone }
import ./tracking

test "a basket becomes one order, with one number and one email" with scenarios {
  play(() => {
    (shop, ann, bo) = (open_shop(:low), joined("ann"), joined("bo"))
    fill(ann, [(shop.skull, :display, 2), (shop.jaw, :display, 3), (shop.claw, :display, 1)])
    since = checkpoint()
    expect ann.send(placing(ann)) == 1001
    expect numbers(ann, 1001) == [[5, 6], [1, 2, 3], [0]]
    expect status(ann, 1001) == "Waiting for a mold, $326.00"
    expect contents(ann) == [] and ann.send(Server.tracking.mine()).size == 1
    expect ann.send(placing(ann)) fails e and e.message == "Your basket is empty."
    expect bo.send(Server.tracking.one(1001)) fails e and e.kind is :not_found

    wait(1m)
    expect since.outgoing_calls("MAIL") is [mail]
      and mail.body.lines()[..5] == [
        "Ordered, with 5 casts accepted and 1 waiting for a new mold.",
        "2 × Skull, display",
        "3 × Jaw, display",
        "1 × Claw, display (1 waiting)",
        "Total: $326.00",
      ]
  })
}

test "a bone's study item takes its places first, and the bench tells the two apart"
    with scenarios, test_tabs {
  play(() => {
    (shop, ann) = (open_shop(:low), joined("ann"))
    fill(ann, [(shop.jaw, :display, 4), (shop.jaw, :study, 3)])
    expect numbers(ann, ann.send(placing(ann))) == [[3, 4, 5, 0], [1, 2, 0]]

    tab = shop.admin.open_tab("/bench/bones/{shop.jaw}")
    expect tab.texts(css(".queue .casts")) == ["Casts 1–2", "Casts 3–5"]
    for list in ["queue", "waiting"] {
      expect tab.texts(css(".{list} .badge")) == ["Study", "Display"]
    }
  })
}

test "nothing is ordered if more of one item would wait than was shown" with scenarios {
  play(() => {
    (shop, ann, bo) = (open_shop(:low), joined("ann"), joined("bo"))
    fill(ann, [(shop.skull, :display, 2), (shop.jaw, :display, 5)])
    as_shown = placing(ann)
    expect buy(bo, shop.jaw, :display, 1) == 1001
    expect ann.send(as_shown) fails e
      and e.message.contains("Jaw")
      and not e.message.contains("Skull")
    expect contents(ann)
      == ["2 display Skull for 191.00, 0 waiting", "5 display Jaw for 200.00, 1 waiting"]
    expect available(shop.skull) == [4, 6]

    expect ann.send(placing(ann)) == 1002
    expect numbers(ann, 1002) == [[5, 6], [2, 3, 4, 5, 0]] and numbers(bo, 1001) == [[1]]
  })
}

test "one item that waits less doesn't excuse another that waits more" with scenarios {
  play(() => {
    (shop, ann) = (open_shop(:low), joined("ann"))
    fill(ann, [(shop.claw, :display, 2), (shop.jaw, :display, 5)])
    (as_shown, is_beaten) = (placing(ann), each(false, true))
    shop.admin.send(Server.molds.add(shop.claw, Limits { expected: 5, sharp: 0 }))
    if is_beaten { _ = buy(joined("bo"), shop.jaw, :display, 1) }
    expect ann.post_call(as_shown).status() == if is_beaten { 400 } else { 200 }
  })
}

test "nothing is ordered if one bone has changed or is off sale, and the refusal names it"
    with scenarios {
  play(() => {
    (shop, ann, was) = (open_shop(:low), joined("ann"), sample_bone("Skull"))
    fill(ann, [(shop.jaw, :display, 1), (shop.skull, :display, 2)])
    as_shown = placing(ann)
    changed = each(Bone { ..was, description: "Now in resin." }, Bone { ..was, is_on_sale: false })
    _ = shop.admin.send(Server.catalog.update(shop.skull, Edit.of(was, changed)))
    expect ann.send(as_shown) fails e
      and e.message.contains("Skull")
      and not e.message.contains("Jaw")
    expect contents(ann).size == 2 and available(shop.jaw) == [2, 5]
  })
}

test "nothing is ordered if the basket has been changed in another window" with scenarios {
  play(() => {
    (shop, ann) = (open_shop(:low), joined("ann"))
    fill(ann, [(shop.jaw, :display, 1)])
    as_shown = placing(ann)
    fill(ann, [(each(shop.jaw, shop.skull), :display, 1)])
    expect ann.send(as_shown) fails e and e.message.contains("Your basket has changed")
  })
}

test "of two sets that race for the last casts, one is ordered whole and the other not at all"
    with scenarios {
  play(() => {
    (shop, schools) = (open_shop(:low), [joined("ann"), joined("bo")])
    fill(schools[0], [(shop.skull, :display, 2), (shop.jaw, :display, 3)])
    fill(schools[1], [(shop.jaw, :display, 3), (shop.skull, :display, 2)])
    orders = schools.map(school => placing(school))
    simulate(only: [], () => {
      // Each school presses twice.
      replies = tasks.map_index(4, i => schools[i % 2].post_call(orders[i % 2]))
      expect replies.map(reply => reply.status()).sorted() == [200, 400, 400, 400]
      expect available(shop.skull) == [4, 4] and available(shop.jaw) == [2, 2]
      expect schools.map(school => contents(school).size).sorted() == [0, 2]
    })
  })
}

test "the limit of forty counts items, and refuses a basket whole" with scenarios {
  play(() => {
    (shop, ann) = (open_shop(:low), joined("ann"))
    for _ in 0..19 {
      fill(ann, [(shop.claw, :display, 1), (shop.claw, :study, 1)])
      _ = ann.send(placing(ann))
    }

    fill(ann, [(shop.skull, :display, 1), (shop.jaw, :display, 1), (shop.jaw, :study, 1)])
    expect ann.send(placing(ann)) fails e and e.message.contains("38 items open")
    expect contents(ann).size == 3 and available(shop.skull) == [4, 6]
    ann.send(Server.basket.remove(item_key(shop.jaw, :study)))
    expect ann.send(placing(ann)) == 1020
  })
}

test "the limit of a hundred a day counts items too" with scenarios {
  play(() => {
    (shop, ann) = (open_shop(:low), joined("ann"))
    for _ in 0..33 {
      fill(ann, [(shop.skull, :display, 1), (shop.jaw, :display, 1), (shop.jaw, :study, 1)])
      number = ann.send(placing(ann))
      cancel(ann, number)
    }

    fill(ann, [(shop.skull, :display, 1), (shop.jaw, :display, 1)])
    expect ann.send(placing(ann)) fails e and e.message.contains("99 items in a day")
    expect buy(ann, shop.jaw, :display, 1) == 1034
  })
}

// ## Through the page

test "a customer fills a basket, changes it and orders it, and each list has one row"
    with scenarios, test_tabs {
  play(() => {
    shop = open_shop(:low)
    tab = joined("ann").open_tab("/basket")
    expect tab.is_visible("Your basket is empty.")
    add_by_form(tab, "Skull", :display, 2)
    add_by_form(tab, "Skull", :study, 1)
    add_by_form(tab, "Jaw", :display, 20)
    add_by_form(tab, "Jaw", :display, 11)
    expect tab.is_visible("Your basket has 20 of these already, and may have 30 at most.")
    add_by_form(tab, "Claw", :display, 1)
    tab.reload()
    expect tab.value("How many of Jaw, display") == "20"
    tab.type("How many of Jaw, display", "3")
    tab.click("Remove Skull, study")

    expect tab.texts(css(".basket .price")) == ["$191.00", "$120.00", "$15.00"]
    expect tab.texts(css(".basket .status"))
      == ["None would wait", "None would wait", "1 would wait for a new mold"]
    expect tab.is_visible("Total $326.00")
    place_by_form(tab)
    expect tab.texts(css(".item h2"))
      == ["2 × Skull, display", "3 × Jaw, display", "1 × Claw, display"]
    expect tab.texts(css(".item .tally")) == [
      "0 sent, 0 made, 2 booked, 0 waiting",
      "0 sent, 0 made, 3 booked, 0 waiting",
      "0 sent, 0 made, 0 booked, 1 waiting",
    ]
    expect tab.texts(css(".total")) == ["$326.00"]

    tab.click("My orders")
    expect tab.texts(css("main li a"))
      == ["2 × Skull, display · 3 × Jaw, display · 1 × Claw, display"]
    office = shop.admin.open_tab("/all-orders")
    expect office.texts(css(".row-link")) == ["1001"] and office.is_visible("5 to pour, 1 waiting")
  })
}

test "a second basket starts afresh, apart from the address" with scenarios, test_tabs {
  play(() => {
    _ = open_shop(:low)
    tab = joined("ann").open_tab("/")
    add_by_form(tab, "Jaw", :study, 2)
    tab.type("What it's for (optional)", "Year 9")
    tab.click("Send together")
    place_by_form(tab)
    expect tab.is_visible("Year 9")

    tab.click("Catalog")
    tab.click("Jaw")
    expect tab.value("How many") == "1" and tab.is_checked("Display")
    tab.click("Add to basket")
    expect tab.value("Delivery address") == "1 Cave Road"
      and tab.value("What it's for (optional)") == ""
    expect tab.is_checked("Send as they're made") and not tab.screen().contains("Year 9")
  })
}

test "a change that the basket has only just shown stops the order once, and is named"
    with scenarios, test_tabs {
  play(() => {
    (shop, ann, was) = (open_shop(:low), joined("ann"), sample_bone("Skull"))
    fill(ann, [(shop.skull, :display, 2), (shop.jaw, :display, 5)])
    tab = ann.open_tab("/basket")
    _ = buy(joined("bo"), shop.jaw, :display, 1)
    _ = shop.admin.send(Server.catalog.update(shop.skull, Edit.of(was, Bone {
      ..was,
      display_price: 100,
    })))

    wait(15s)
    expect tab.is_visible("Total $400.00")

    place_by_form(tab)
    expect tab.has_text(css("form"), "The price or details of Skull (display) have changed.")
    expect tab.has_text(css("form"), "Fewer casts of Jaw (display) are left")
    tab.click("Place order")
    expect status(ann, 1002) == "Waiting for a mold, $400.00"
  })
}

test "staff sort orders by bone, and find one by any of its bones or qualities"
    with scenarios, test_tabs {
  play(() => {
    (shop, ann) = (open_shop(:low), joined("ann"))
    fill(ann, [(shop.skull, :display, 1), (shop.jaw, :study, 1)])
    _ = ann.send(placing(ann))
    _ = buy(ann, shop.jaw, :display, 1)
    _ = buy(ann, shop.claw, :display, 1)

    tab = shop.admin.open_tab("/all-orders")
    tab.click("Bone")
    expect tab.texts(css(".row-link")) == ["1003", "1002", "1001"]
    tab.click("Bone")
    expect tab.texts(css(".row-link")) == ["1001", "1002", "1003"]
    tab.visit("/all-orders")
    tab.type("Search", "jaw")
    expect tab.texts(css(".row-link")) == ["1002", "1001"]
    tab.type("Search", "")
    (filter, choice, found) = each(("Bone", "Jaw", "1002 1001"), ("Quality", "Study", "1001"))
    tab.click("Filter by {filter}")
    tab.click(css("label", showing: choice))
    expect tab.texts(css(".row-link")).join(" ") == found
  })
}
