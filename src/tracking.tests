import test_tabs { css, open_tab }
import server/scenarios { wait }
import ../share/limits { Limits }
import ../share/ordering { Checkout }
import ./account { join_by_form, joined, signed_in }
import ./catalog
import ./helpers { add_by_form, add_skull, buy, casts_of, cells, place_by_form, pour, type_delivery }
import ./main { play }
import ./molds
import ./samples { item_key, sample_bone, sample_order }
import ./state { Specimen }

test "a later study order goes first, and takes only what's free" with scenarios {
  play(() => {
    (skull, school, museum) = (add_skull(signed_in("admin"), 3, 3), joined("ann"), joined("bo"))
    display = buy(school, skull, :display, 2)
    study = buy(museum, skull, :study, 3)
    expect casts_of(school, display) == [:booked(0, 2, 1), :booked(0, 3, 2)]
    expect casts_of(museum, study) == [:booked(0, 1, 0), :waiting(0), :waiting(1)]
  })
}

test "a customer sees only their own orders, and staff see any" with scenarios {
  play(() => {
    (admin, ann, bo) = (signed_in("admin"), joined("ann"), joined("bo"))
    skull = add_skull(admin, 5, 2)
    (anns, bos) = (buy(ann, skull, :study, 1), buy(bo, skull, :study, 1))
    expect bo.send(Server.tracking.mine()).map(order => order.number) == [bos]
    expect bo.send(Server.tracking.one(anns)) fails e and e.kind is :not_found
    expect admin.send(Server.tracking.one(anns)).address == "1 Cave Road"
    expect admin.send(Server.tracking.one(anns)).email == "ann@example.com"

    cells = bo.send(Server.tracking.one(bos)).items[0].molds[0].cells
    expect cells.filter_map(cell => cell.order) == [bos]
    expect bo.send(Server.catalog.molds_in_use(skull))[0].cells.all(cell => cell.order is none)
  })
}

test "a customer is offered the address of their own newest order" with scenarios {
  play(() => {
    (skull, ann, bo) = (add_skull(signed_in("admin"), 5, 2), joined("ann"), joined("bo"))
    expect ann.send(Server.tracking.last_delivery()) == Delivery {}
    for (customer, address) in [(ann, "1 Old Road"), (ann, "2 New Road"), (bo, "3 Far Road")] {
      _ = buy(customer, skull, :display, 1, checkout: Checkout { institution: "Flinders", address })
    }

    expect ann.send(Server.tracking.last_delivery()).address == "2 New Road"
  })
}

// Going through the line once for each order would take far longer than a test is allowed.
test "a list of orders takes time in proportion to its length" {
  count = 20_000
  order = sample_order([(item_key("skull", :display), Item { quantity: 30, unit_price: 95 })])
  var db = State {}
  db.specimens.put("skull", Specimen { bone: sample_bone("Skull") })
  db.lines.put("skull", line.all_waiting(count, each_wants: 30))

  found = List.filled_by(count, number => FoundOrder { number, customer_id: "ann", order })
  expect summarize_each(db, found).count(it => it.items[0].waiting == 30 and it.stage is :waiting)
    == count
}

// ## Through the page

test "a visitor joins, orders more study casts than are left, and sees which wait"
    with scenarios, test_tabs {
  play(() => {
    skull = add_skull(signed_in("admin"), 8, 3)
    _ = buy(joined("bo"), skull, :study, 1)
    tab = open_tab("/")
    tab.click("Skull")
    tab.click("Sign in to order")
    join_by_form(tab, "ann")
    expect tab.address() == "/bones/{skull}"
    add_by_form(tab, "Skull", :study, 3)
    expect tab.is_visible("1 would wait for a new mold")
    expect tab.is_visible("Total $720.00")
    place_by_form(tab)

    expect tab.texts(css(".item .tally")) == ["0 sent, 0 made, 2 booked, 1 waiting"]
    expect tab.count(css(".casts li")) == 0 and tab.count(css(".strip")) == 0
    tab.click("Casts of Skull, study")
    expect tab.texts(css(".casts li div"))
      == ["Mold 1, cast 2", "Mold 1, cast 3", "Waiting for a new mold"]
    expect tab.texts(css(".casts .status"))
      == ["1 pour ahead of it", "2 pours ahead of it", "Number 1 in line"]
    expect cells(tab, "use-study") == "1 2 3" and cells(tab, "marked") == "2 3"
    expect tab.is_visible("3 × $240.00 = $720.00")

    tab.click("My orders")
    expect tab.texts(css(".tally")) == ["2 to pour, 1 waiting"]
    expect tab.texts(css(".stage")) == ["Waiting for a mold"]
  })
}

test "a second order starts with the last address, and is placed once on any network"
    with scenarios, test_tabs {
  play(() => {
    (skull, ann) = (add_skull(signed_in("admin"), 8, 3), joined("ann"))
    _ = buy(ann, skull, :study, 1)
    tab = ann.open_tab("/bones/{skull}")
    tab.click("Add to basket")
    expect tab.value("Delivery address") == "1 Cave Road" and tab.is_visible("Total $95.50")
    tab.set_network(each(:lost_request(1), :lost_reply(1), :repeat(5s)))
    tab.click("Place order")
    wait(45s)
    expect tab.address() == "/orders/1002" and ann.send(Server.tracking.mine()).size == 2
  })
}

test "someone who is beaten to the last cast is asked before they're made to wait"
    with scenarios, test_tabs {
  play(() => {
    (skull, ann, bo) = (add_skull(signed_in("admin"), 8, 1), joined("ann"), joined("bo"))
    tab = ann.open_tab("/")
    add_by_form(tab, "Skull", :study, 1)
    type_delivery(tab)
    tab.set_network(:late_request(2s))
    tab.click("Place order")
    _ = buy(bo, skull, :study, 1)
    tab.set_network(:ok)
    wait(10s)
    expect tab.has_text(css("form"), "Nothing was ordered.")
    expect tab.is_visible("1 would wait for a new mold")
    tab.click("Place order")
    tab.click("Casts of Skull, study")
    expect tab.is_visible("Number 1 in line")
  })
}

test "staff send what's made, and the customer cancels the rest and pays only for that"
    with scenarios, test_tabs {
  play(() => {
    (admin, ann) = (signed_in("admin"), joined("ann"))
    skull = add_skull(admin, 8, 2)
    order = buy(ann, skull, :study, 3)
    (office, home) = (admin.open_tab("/orders/{order}"), ann.open_tab("/orders/{order}"))
    pour(admin, skull, [:failed, :good])
    wait(15s)
    expect home.is_visible("A pour failed, so 1 cast must wait for a new mold.\n1 × Skull, study")
    for tab in [home, office] { tab.click("Casts of Skull, study") }
    expect not home.is_visible("Send 1 cast") and not home.is_visible("Write off")
    expect office.is_visible("Write off")

    office.click("Send 1 cast")
    expect office.texts(css(".packing li")) == ["Skull, study · Mold 1, cast 2"]
    office.type("Note for the customer (optional)", "Post 7QX")
    office.click("Mark as sent")
    wait(15s)
    expect home.texts(css(".casts .status")) == ["Sent", "Number 1 in line", "Number 2 in line"]

    home.click("Cancel order")
    expect home.is_visible("The total still includes 1 cast already sent.")
    home.click("Cancel it")
    expect home.texts(css(".history .prose"))[..2]
      == ["Canceled by the customer. 2 × Skull, study", "1 cast sent. Post 7QX 1 × Skull, study"]
    expect home.is_visible("1 × $240.00 = $240.00") and not home.is_visible("Cancel order")
  })
}

test "staff see every order, newest first, and a customer can't" with scenarios, test_tabs {
  play(() => {
    (admin, ann, bo) = (signed_in("admin"), joined("ann"), joined("bo"))
    tab = admin.open_tab("/all-orders")
    expect tab.is_visible("Nobody has ordered yet.")
    skull = add_skull(admin, 4, 1)
    _ = buy(ann, skull, :study, 1)
    _ = buy(bo, skull, :display, 2)
    _ = buy(ann, skull, :display, 2)
    pour(admin, skull, [:good, :good])

    tab.reload()
    expect tab.texts(css(".row-link")) == ["1003", "1002", "1001"]
    expect tab.texts(css(".stage")) == ["Waiting for a mold", "Accepted", "Ready to send"]
    expect tab.is_visible("1 made, 1 to pour") and tab.count(css("td", text: "$191.00")) == 2
    tab.type("Search", "ann")
    expect tab.texts(css(".row-link")) == ["1003", "1001"]
    expect bo.send(Server.tracking.all()) fails e and e.kind is :forbidden
  })
}

test "a customer's orders are listed newest first, and each shows just its own molds"
    with scenarios, test_tabs {
  play(() => {
    (admin, ann) = (signed_in("admin"), joined("ann"))
    tab = ann.open_tab("/orders")
    expect tab.has_text(css("main"), "You haven't ordered anything yet.")
    skull = add_skull(admin, 2, 0)
    admin.send(Server.molds.add(skull, Limits { expected: 5, sharp: 2 }))
    _ = buy(ann, skull, :display, 3)
    _ = buy(ann, skull, :study, 1)

    tab.reload()
    expect tab.texts(css("main li a")) == ["1 × Skull, study", "3 × Skull, display"]
    tab.click("1 × Skull, study")
    tab.click("Casts of Skull, study")
    expect tab.count(css(".strip")) == 1 and cells(tab, "marked") == "1"
    tab.visit("/orders/1001")
    tab.click("Casts of Skull, display")
    expect tab.texts(css(".casts li div")) == ["Mold 1, cast 1", "Mold 1, cast 2", "Mold 2, cast 3"]
    expect tab.count(css(".strip")) == 2 and cells(tab, "marked") == "1 2 3"
  })
}
