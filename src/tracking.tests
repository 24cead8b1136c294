import test_tabs { css, open_tab }
import server/scenarios { wait }
import ../share/mold_limits { Limits }
import ./account { join_by_form, joined, signed_in }
import ./catalog
import ./helpers {
  add_by_form, add_skull, buy, cells, fill, open_shop, place_by_form, placing, pour,
}
import ./main { play }
import ./molds
import ./samples { item_key, sample_bone, sample_order }
import ./state { Specimen }

test "a customer sees only their own orders, and staff see any" with scenarios {
  play(() => {
    (admin, ann, bo) = (signed_in("admin"), joined("ann"), joined("bo"))
    skull = add_skull(admin, 5, 2)
    (anns, bos) = (buy(ann, skull, :study, 1), buy(bo, skull, :study, 1))
    expect bo.send(Server.tracking.mine()).map(order => order.number) == [bos]
    expect bo.send(Server.tracking.one(anns)) fails e and e.kind is :not_found
    expect admin.send(Server.tracking.one(anns)).address == "1 Cave Road"
    expect admin.send(Server.tracking.one(anns)).email == "ann@example.com"

    cells = bo.send(Server.tracking.one(bos)).items[0].molds[0].cells
    expect cells.filter_map(cell => cell.order) == [bos]
    expect bo.send(Server.catalog.molds_in_use(skull))[0].cells.all(cell => cell.order is none)
  })
}

// Going through the line once for each order would take far longer than a test is allowed.
test "a list of orders takes time in proportion to its length" {
  count = 20_000
  order = sample_order([(item_key("skull", :display), Item { quantity: 30, unit_price: 95 })])
  var db = State {}
  db.specimens.put("skull", Specimen { bone: sample_bone("Skull") })
  db.lines.put("skull", line.all_waiting(count, each_wants: 30))

  found = List.filled_by(count, number => FoundOrder { number, customer_id: "ann", order })
  expect summarize_each(db, found).count(it => it.items[0].waiting == 30 and it.stage is :waiting)
    == count
}

// ## Through the page

test "a visitor joins, orders more study casts than are left, and sees which wait"
    with scenarios, test_tabs {
  play(() => {
    skull = add_skull(signed_in("admin"), 8, 3)
    _ = buy(joined("bo"), skull, :study, 1)
    tab = open_tab("/")
    tab.click("Skull")
    tab.click("Sign in to order")
    join_by_form(tab, "ann")
    expect tab.address() == "/bones/{skull}"
    add_by_form(tab, "Skull", :study, 3)
    expect tab.is_visible("1 would wait for a new mold")
    expect tab.is_visible("Total $720.00")
    place_by_form(tab)

    expect tab.texts(css(".item .tally")) == ["0 sent, 0 made, 2 booked, 1 waiting"]
    expect tab.count(css(".casts li")) == 0 and tab.count(css(".strip")) == 0
    tab.click("Casts of Skull, study")
    expect tab.texts(css(".casts li div"))
      == ["Mold 1, cast 2", "Mold 1, cast 3", "Waiting for a new mold"]
    expect tab.texts(css(".casts .status"))
      == ["1 pour ahead of it", "2 pours ahead of it", "Number 1 in line"]
    expect cells(tab, "use-study") == "1 2 3" and cells(tab, "marked") == "2 3"
    expect tab.is_visible("3 × $240.00 = $720.00")

    tab.click("My orders")
    expect tab.texts(css(".tally")) == ["2 to pour, 1 waiting"]
    expect tab.texts(css(".stage")) == ["Waiting for a mold"]
  })
}

test "staff see every order, newest first, and a customer can't" with scenarios, test_tabs {
  play(() => {
    (admin, ann, bo) = (signed_in("admin"), joined("ann"), joined("bo"))
    tab = admin.open_tab("/all-orders")
    expect tab.is_visible("Nobody has ordered yet.")
    skull = add_skull(admin, 4, 1)
    _ = buy(ann, skull, :study, 1)
    _ = buy(bo, skull, :display, 2)
    _ = buy(ann, skull, :display, 2)
    pour(admin, skull, [:good, :good])

    tab.reload()
    expect tab.texts(css(".row-link")) == ["1003", "1002", "1001"]
    expect tab.texts(css(".stage")) == ["Waiting for a mold", "Accepted", "Ready to send"]
    expect tab.is_visible("1 made, 1 to pour") and tab.count(css("td", text: "$191.00")) == 2
    tab.type("Search", "ann")
    expect tab.texts(css(".row-link")) == ["1003", "1001"]
    expect bo.send(Server.tracking.all()) fails e and e.kind is :forbidden
  })
}

test "staff sort orders by bone, and find one by any of its bones or qualities"
    with scenarios, test_tabs {
  play(() => {
    (shop, ann) = (open_shop(:low), joined("ann"))
    fill(ann, [(shop.skull, :display, 1), (shop.jaw, :study, 1)])
    _ = ann.send(placing(ann))
    _ = buy(ann, shop.jaw, :display, 1)
    _ = buy(ann, shop.claw, :display, 1)

    tab = shop.admin.open_tab("/all-orders")
    tab.click("Bone")
    expect tab.texts(css(".row-link")) == ["1003", "1002", "1001"]
    tab.click("Bone")
    expect tab.texts(css(".row-link")) == ["1001", "1002", "1003"]
    tab.visit("/all-orders")
    tab.type("Search", "jaw")
    expect tab.texts(css(".row-link")) == ["1002", "1001"]
    tab.type("Search", "")
    (filter, choice, found) = each(("Bone", "Jaw", "1002 1001"), ("Quality", "Study", "1001"))
    tab.click("Filter by {filter}")
    tab.click(css("label", showing: choice))
    expect tab.texts(css(".row-link")).join(" ") == found
  })
}

test "a customer's orders are listed newest first, and each shows just its own molds"
    with scenarios, test_tabs {
  play(() => {
    (admin, ann) = (signed_in("admin"), joined("ann"))
    tab = ann.open_tab("/orders")
    expect tab.has_text(css("main"), "You haven't ordered anything yet.")
    skull = add_skull(admin, 2, 0)
    admin.send(Server.molds.add(skull, Limits { expected: 5, sharp: 2 }))
    _ = buy(ann, skull, :display, 3)
    _ = buy(ann, skull, :study, 1)

    tab.reload()
    expect tab.texts(css("main li a")) == ["1 × Skull, study", "3 × Skull, display"]
    tab.click("1 × Skull, study")
    tab.click("Casts of Skull, study")
    expect tab.count(css(".strip")) == 1 and cells(tab, "marked") == "1"
    tab.visit("/orders/1001")
    tab.click("Casts of Skull, display")
    expect tab.texts(css(".casts li div")) == ["Mold 1, cast 1", "Mold 1, cast 2", "Mold 2, cast 3"]
    expect tab.count(css(".strip")) == 2 and cells(tab, "marked") == "1 2 3"
  })
}
