// Canceling an order, or one of its items.
import test_tabs { css }
import server/scenarios { TestClient, wait }
import ./account { joined, signed_in }
import ./helpers {
  add_skull, available, buy, cancel, canceling, casts_of, drawer, fill, numbers, once_mail_has_gone,
  open_shop, placing, pour, send_parcel, sending, status, story,
}
import ./main { play }
import ./molds
import ./tracking { Progress }

test "canceling passes what was made and what was booked to those who wait" with scenarios {
  play(() => {
    (admin, ann, bo) = (signed_in("admin"), joined("ann"), joined("bo"))
    skull = add_skull(admin, 2, 0)
    (anns, bos) = (buy(ann, skull, :display, 2), buy(bo, skull, :display, 2))
    before_the_pour = canceling(ann, anns)
    pour(admin, skull, [:good])
    expect ann.send(before_the_pour) fails e and e.code == "changed_elsewhere"

    cancel(ann, anns)
    expect casts_of(ann, anns) == [] and casts_of(bo, bos) == [:made(0, 1), :booked(0, 2, 0)]
  })
}

test "canceling the study item passes its places to the same order's display item" with scenarios {
  play(() => {
    (shop, ann) = (open_shop(:low), joined("ann"))
    fill(ann, [(shop.jaw, :display, 4), (shop.jaw, :study, 2)])
    expect numbers(ann, ann.send(placing(ann))) == [[3, 4, 5, 0], [1, 2]]
    study = canceling(ann, 1001, item: 1)
    ann.send(study)
    expect numbers(ann, 1001) == [[1, 2, 3, 4], []] and status(ann, 1001) == "Accepted, $160.00"
    expect story(ann, 1001)[1..] == [
      "An item was canceled by the customer.\n2 × Jaw, study",
      "Found a place on a mold for 1 cast.\n1 × Jaw, display",
    ]
    expect ann.send(study) fails e and e.message == "That item has already been sent or canceled."
  })
}

test "canceling a whole order doesn't first give one of its items the other's places"
    with scenarios {
  play(() => {
    (shop, ann, bo) = (open_shop(:low), joined("ann"), joined("bo"))
    fill(ann, [(shop.jaw, :study, 2), (shop.skull, :display, 1), (shop.jaw, :display, 4)])
    (anns, bos) = (ann.send(placing(ann)), buy(bo, shop.jaw, :display, 5))
    since = once_mail_has_gone()
    cancel(ann, anns)
    expect story(ann, anns)[1..]
      == ["Canceled by the customer.\n2 × Jaw, study\n1 × Skull, display\n4 × Jaw, display"]
    expect story(bo, bos)[1..] == ["Found a place on a mold for 5 casts.\n5 × Jaw, display"]
    expect status(ann, anns) == "Canceled, $0.00" and available(shop.skull) == [4, 6]
    wait(1m)
    expect since.outgoing_calls("MAIL ann@example.com").is_empty()
  })
}

test "a canceled item is charged for what it was sent, and the order carries on" with scenarios {
  play(() => {
    (shop, ann) = (open_shop(:low), joined("ann"))
    fill(ann, [(shop.skull, :display, 1), (shop.jaw, :display, 5)])
    (order, since) = (ann.send(placing(ann)), once_mail_has_gone())
    pour(shop.admin, shop.jaw, [:failed])
    wait(1m)
    expect numbers(ann, order) == [[5], [2, 3, 4, 5, 0]]
    expect since.outgoing_calls("MAIL") is [mail]
      and mail.body.starts_with(
        "A pour failed, so 1 cast must wait for a new mold.\n1 × Jaw, display\n"
      )

    pour(shop.admin, shop.jaw, [:good, :good])
    send_parcel(shop.admin, order)
    pour(shop.admin, shop.jaw, [:good])
    cancel(ann, order, item: 1)
    expect drawer(shop.admin, shop.jaw) == [4]
    expect status(ann, order) == "Accepted, $175.50"
    cancel(ann, order, item: 0)
    expect status(ann, order) == "Canceled, $80.00"
  })
}

test "an item that's all sent isn't canceled with the rest, so the order ends as sent"
    with scenarios {
  play(() => {
    (shop, ann) = (open_shop(:low), joined("ann"))
    fill(ann, [(shop.jaw, :study, 1), (shop.claw, :display, 1)])
    order = ann.send(placing(ann))
    pour(shop.admin, shop.jaw, [:good])
    send_parcel(shop.admin, order)
    expect cancel(ann, order, item: 0) fails e and e.message.contains("already been sent")
    cancel(ann, order)
    expect status(ann, order) == "Sent, $120.00" and casts_of(ann, order) == [:sent(0, 1)]
  })
}

test "staff send what's made, and the customer cancels the rest and pays only for that"
    with scenarios, test_tabs {
  play(() => {
    (admin, ann) = (signed_in("admin"), joined("ann"))
    skull = add_skull(admin, 8, 2)
    order = buy(ann, skull, :study, 3)
    (office, home) = (admin.open_tab("/orders/{order}"), ann.open_tab("/orders/{order}"))
    pour(admin, skull, [:failed, :good])
    wait(15s)
    expect home.is_visible("A pour failed, so 1 cast must wait for a new mold.\n1 × Skull, study")
    for tab in [home, office] { tab.click("Casts of Skull, study") }
    expect not home.is_visible("Send 1 cast") and not home.is_visible("Write off")
    expect office.is_visible("Write off")

    office.click("Send 1 cast")
    expect office.texts(css(".packing li")) == ["Skull, study · Mold 1, cast 2"]
    office.type("Note for the customer (optional)", "Post 7QX")
    office.click("Mark as sent")
    wait(15s)
    expect home.texts(css(".casts .status")) == ["Sent", "Number 1 in line", "Number 2 in line"]

    home.click("Cancel order")
    expect home.is_visible("The total still includes 1 cast already sent.")
    home.click("Cancel it")
    expect home.texts(css(".history .prose"))[..2]
      == ["Canceled by the customer. 2 × Skull, study", "1 cast sent. Post 7QX 1 × Skull, study"]
    expect home.is_visible("1 × $240.00 = $240.00") and not home.is_visible("Cancel order")
  })
}

test "a stranger can't cancel an order, and staff need a reason to" with scenarios {
  play(() => {
    (admin, ann, bo) = (signed_in("admin"), joined("ann"), joined("bo"))
    skull = add_skull(admin, 5, 0)
    order = buy(ann, skull, :display, 1)
    pour(admin, skull, [:good])
    expect bo.send(canceling(ann, order, reason: "Mine now")) fails e and e.kind is :not_found
    expect cancel(admin, order, reason: " ") fails e and e.message == "Tell the customer why."
  })
}

test "staff cancel an item with a reason, which is emailed, and a stranger can't"
    with scenarios, test_tabs {
  play(() => {
    (shop, ann) = (open_shop(:low), joined("ann"))
    fill(ann, [(shop.skull, :study, 1), (shop.jaw, :display, 2)])
    (_, since) = (ann.send(placing(ann)), once_mail_has_gone())
    expect joined("bo").send(canceling(ann, 1001, item: 1)) fails e and e.kind is :not_found

    tab = shop.admin.open_tab("/orders/1001")
    tab.click("Cancel Jaw, display")
    tab.click("Cancel it")
    expect tab.is_visible("Tell the customer why.")
    tab.type("Reason, for the customer", "It's on loan.")
    tab.click("Cancel it")
    expect tab.texts(css(".item .price")) == ["1 × $240.00 = $240.00", "0 × $40.00 = $0.00"]
    expect tab.texts(css(".item .badge")) == ["Canceled"]
      and tab.texts(css(".stage")) == ["Accepted"]
    wait(1m)
    expect since.outgoing_calls("MAIL ann@example.com") is [mail]
      and mail.body.starts_with(
        "An item was canceled by the fossil site. It's on loan.\n2 × Jaw, display\n"
      )
  })
}

// ## When the order has changed since the person looked

test "a cancel is stopped if a parcel has gone since the customer looked" with scenarios {
  play(() => {
    (admin, ann) = (signed_in("admin"), joined("ann"))
    skull = add_skull(admin, 5, 0)
    order = buy(ann, skull, :display, 3)
    nothing_to_pay = canceling(ann, order)
    pour(admin, skull, [:good])
    send_parcel(admin, order)
    expect ann.send(nothing_to_pay) fails e and e.code == "changed_elsewhere"
  })
}

type Meanwhile = good_pour | failed_pour | parcel | write_off

test "a cancel goes through just if the order's made and sent casts are those that were shown"
    with scenarios {
  play(() => {
    (admin, ann) = (signed_in("admin"), joined("ann"))
    skull = add_skull(admin, 9, 0)
    order = buy(ann, skull, :display, 4)
    if each(false, true) { pour(admin, skull, [:good]) }
    (as_shown, shown) = (canceling(ann, order), poured_casts(ann, order))

    for _ in 0..2 {
      match each(Meanwhile.all) {
        :good_pour => pour(admin, skull, [:good])
        :failed_pour => pour(admin, skull, [:failed])
        :parcel => _ = admin.post_call(sending(admin, order))
        :write_off => _ = admin.post_call(Server.molds.write_off(skull, 0, 1))
      }
    }

    is_as_shown = poured_casts(ann, order) == shown
    expect (ann.post_call(as_shown).status() == 200) == is_as_shown
  })
}

fn poured_casts(customer: TestClient, order: Int) -> List<Progress> {
  casts_of(customer, order).filter(cast => cast is :made(_, _) | :sent(_, _))
}

test "a cancel is only stopped by a change to the casts of what it cancels" with scenarios {
  play(() => {
    (shop, ann) = (open_shop(:low), joined("ann"))
    fill(ann, [(shop.skull, :study, 2), (shop.jaw, :display, 2)])
    order = ann.send(placing(ann))
    (skulls, jaws) = (canceling(ann, order, item: 0), canceling(ann, order, item: 1))
    whole = canceling(ann, order)
    pour(shop.admin, shop.jaw, [:good])
    if each(false, true) { send_parcel(shop.admin, order) }

    for stale in [whole, jaws] {
      expect ann.send(stale) fails e and e.code == "changed_elsewhere"
    }

    ann.send(skulls)
  })
}
