// Canceling some or all of an order that has several items.
import test_tabs { css }
import server/scenarios { wait }
import ./account { joined }
import ./helpers {
  available, buy, cancel, canceling, casts_of, drawer, fill, numbers, once_mail_has_gone, open_shop,
  placing, pour, send_parcel, status, story,
}
import ./main { play }

test "canceling the study item passes its places to the same order's display item" with scenarios {
  play(() => {
    (shop, ann) = (open_shop(:low), joined("ann"))
    fill(ann, [(shop.jaw, :display, 4), (shop.jaw, :study, 2)])
    expect numbers(ann, ann.send(placing(ann))) == [[3, 4, 5, 0], [1, 2]]
    study = canceling(ann, 1001, item: 1)
    ann.send(study)
    expect numbers(ann, 1001) == [[1, 2, 3, 4], []] and status(ann, 1001) == "Accepted, $160.00"
    expect story(ann, 1001)[1..] == [
      "An item was canceled by the customer.\n2 × Jaw, study",
      "Found a place on a mold for 1 cast.\n1 × Jaw, display",
    ]
    expect ann.send(study) fails e and e.message == "That item has already been sent or canceled."
  })
}

test "canceling a whole order doesn't first give one of its items the other's places"
    with scenarios {
  play(() => {
    (shop, ann, bo) = (open_shop(:low), joined("ann"), joined("bo"))
    fill(ann, [(shop.jaw, :study, 2), (shop.skull, :display, 1), (shop.jaw, :display, 4)])
    (anns, bos) = (ann.send(placing(ann)), buy(bo, shop.jaw, :display, 5))
    since = once_mail_has_gone()
    cancel(ann, anns)
    expect story(ann, anns)[1..]
      == ["Canceled by the customer.\n2 × Jaw, study\n1 × Skull, display\n4 × Jaw, display"]
    expect story(bo, bos)[1..] == ["Found a place on a mold for 5 casts.\n5 × Jaw, display"]
    expect status(ann, anns) == "Canceled, $0.00" and available(shop.skull) == [4, 6]
    wait(1m)
    expect since.outgoing_calls("MAIL ann@example.com").is_empty()
  })
}

test "a canceled item is charged for what it was sent, and the order carries on" with scenarios {
  play(() => {
    (shop, ann) = (open_shop(:low), joined("ann"))
    fill(ann, [(shop.skull, :display, 1), (shop.jaw, :display, 5)])
    (order, since) = (ann.send(placing(ann)), once_mail_has_gone())
    pour(shop.admin, shop.jaw, [:failed])
    wait(1m)
    expect numbers(ann, order) == [[5], [2, 3, 4, 5, 0]]
    expect since.outgoing_calls("MAIL") is [mail]
      and mail.body.starts_with(
        "A pour failed, so 1 cast must wait for a new mold.\n1 × Jaw, display\n"
      )

    pour(shop.admin, shop.jaw, [:good, :good])
    send_parcel(shop.admin, order)
    pour(shop.admin, shop.jaw, [:good])
    cancel(ann, order, item: 1)
    expect drawer(shop.admin, shop.jaw) == [4]
    expect status(ann, order) == "Accepted, $175.50"
    cancel(ann, order, item: 0)
    expect status(ann, order) == "Canceled, $80.00"
  })
}

test "an item that's all sent isn't canceled with the rest, so the order ends as sent"
    with scenarios {
  play(() => {
    (shop, ann) = (open_shop(:low), joined("ann"))
    fill(ann, [(shop.jaw, :study, 1), (shop.claw, :display, 1)])
    order = ann.send(placing(ann))
    pour(shop.admin, shop.jaw, [:good])
    send_parcel(shop.admin, order)
    expect cancel(ann, order, item: 0) fails e and e.message.contains("already been sent")
    cancel(ann, order)
    expect status(ann, order) == "Sent, $120.00" and casts_of(ann, order) == [:sent(0, 1)]
  })
}

test "a cancel is only stopped by a change to the casts of what it cancels" with scenarios {
  play(() => {
    (shop, ann) = (open_shop(:low), joined("ann"))
    fill(ann, [(shop.skull, :study, 2), (shop.jaw, :display, 2)])
    order = ann.send(placing(ann))
    (skulls, jaws) = (canceling(ann, order, item: 0), canceling(ann, order, item: 1))
    whole = canceling(ann, order)
    pour(shop.admin, shop.jaw, [:good])
    if each(false, true) { send_parcel(shop.admin, order) }

    for stale in [whole, jaws] {
      expect ann.send(stale) fails e and e.code == "changed_elsewhere"
    }

    ann.send(skulls)
  })
}

test "a canceled item stops counting as open" with scenarios {
  play(() => {
    (shop, ann) = (open_shop(:low), joined("ann"))
    for _ in 0..20 {
      fill(ann, [(shop.claw, :display, 1), (shop.claw, :study, 1)])
      _ = ann.send(placing(ann))
    }

    cancel(ann, 1001, item: 0)
    expect buy(ann, shop.jaw, :display, 1) == 1021
    expect buy(ann, shop.jaw, :display, 1) fails e and e.message.contains("40 items open")
  })
}

test "staff cancel an item with a reason, which is emailed, and a stranger can't"
    with scenarios, test_tabs {
  play(() => {
    (shop, ann) = (open_shop(:low), joined("ann"))
    fill(ann, [(shop.skull, :study, 1), (shop.jaw, :display, 2)])
    (_, since) = (ann.send(placing(ann)), once_mail_has_gone())
    expect joined("bo").send(canceling(ann, 1001, item: 1)) fails e and e.kind is :not_found

    tab = shop.admin.open_tab("/orders/1001")
    tab.click("Cancel Jaw, display")
    tab.click("Cancel it")
    expect tab.is_visible("Tell the customer why.")
    tab.type("Reason, for the customer", "It's on loan.")
    tab.click("Cancel it")
    expect tab.texts(css(".item .price")) == ["1 × $240.00 = $240.00", "0 × $40.00 = $0.00"]
    expect tab.texts(css(".item .badge")) == ["Canceled"]
      and tab.texts(css(".stage")) == ["Accepted"]
    wait(1m)
    expect since.outgoing_calls("MAIL ann@example.com") is [mail]
      and mail.body.starts_with(
        "An item was canceled by the fossil site. It's on loan.\n2 × Jaw, display\n"
      )
  })
}
