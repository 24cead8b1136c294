// How many items one customer may have open, and may order in a day.
import server/scenarios { TestClient, kill, start, wait }
import ./account { joined, signed_in }
import ./basket
import ./helpers {
  add_skull, available, buy, buying, cancel, contents, fill, open_shop, placing, pour, send_parcel,
}
import ./main { play }
import ./samples { item_key }

// ## Forty open items

test "a customer can't have more than forty items open" with scenarios {
  play(() => {
    (skull, ann) = (add_skull(signed_in("admin"), 10, 4), joined("ann"))
    for _ in 0..40 { _ = buy(ann, skull, :display, 1) }
    expect buy(ann, skull, :display, 1) fails e and e.message.contains("40 items open")
    expect buy(joined("bo"), skull, :display, 1) == 1041
  })
}

test "the limit of forty counts items, and refuses a basket whole" with scenarios {
  play(() => {
    (shop, ann) = (open_shop(:low), joined("ann"))
    for _ in 0..19 {
      fill(ann, [(shop.claw, :display, 1), (shop.claw, :study, 1)])
      _ = ann.send(placing(ann))
    }

    fill(ann, [(shop.skull, :display, 1), (shop.jaw, :display, 1), (shop.jaw, :study, 1)])
    expect ann.send(placing(ann)) fails e and e.message.contains("38 items open")
    expect contents(ann).size == 3 and available(shop.skull) == [4, 6]
    ann.send(Server.basket.remove(item_key(shop.jaw, :study)))
    expect ann.send(placing(ann)) == 1020
  })
}

test "an order that's sent or canceled stops counting as open, but not one that's partly sent"
    with scenarios {
  play(() => {
    (admin, ann) = (signed_in("admin"), joined("ann"))
    skull = add_skull(admin, 10, 0)
    for _ in 0..40 { _ = buy(ann, skull, :display, 2) }
    for is_all_sent in [false, true] {
      pour(admin, skull, [:good])
      send_parcel(admin, 1001)
      expect (ann.post_call(buying(ann, skull, :display, 1)).status() == 200) == is_all_sent
    }

    cancel(ann, 1002)
    expect buy(ann, skull, :display, 1) == 1042
    expect buy(ann, skull, :display, 1) fails e and e.message.contains("40 items open")
  })
}

test "a canceled item stops counting as open" with scenarios {
  play(() => {
    (shop, ann) = (open_shop(:low), joined("ann"))
    for _ in 0..20 {
      fill(ann, [(shop.claw, :display, 1), (shop.claw, :study, 1)])
      _ = ann.send(placing(ann))
    }

    cancel(ann, 1001, item: 0)
    expect buy(ann, shop.jaw, :display, 1) == 1021
    expect buy(ann, shop.jaw, :display, 1) fails e and e.message.contains("40 items open")
  })
}

// ## A hundred items in a day

fn order_and_cancel(customer: TestClient, skull: Str, times: Int) {
  for _ in 0..times { cancel(customer, buy(customer, skull, :display, 1)) }
}

test "canceling doesn't let a customer order more than a hundred items in a day" with scenarios {
  play(() => {
    (skull, ann) = (add_skull(signed_in("admin"), 10, 4), joined("ann"))
    order_and_cancel(ann, skull, 60)
    wait(12h)
    for _ in 0..39 { _ = buy(ann, skull, :display, 1) }
    order_and_cancel(ann, skull, 1)
    kill()
    start([])
    expect buy(ann, skull, :display, 1) fails e and e.message.contains("100 items")
    expect buy(joined("bo"), skull, :display, 1) == 1101

    // The first sixty stop counting a day after they were placed, and the rest still count.
    wait(11h + 59m)
    expect buy(ann, skull, :display, 1) fails e and e.message.contains("100 items")
    wait(2m)
    order_and_cancel(ann, skull, 60)
    expect buy(ann, skull, :display, 1) fails e and e.message.contains("100 items")
  })
}

test "the limit of a hundred a day counts items too" with scenarios {
  play(() => {
    (shop, ann) = (open_shop(:low), joined("ann"))
    for _ in 0..33 {
      fill(ann, [(shop.skull, :display, 1), (shop.jaw, :display, 1), (shop.jaw, :study, 1)])
      number = ann.send(placing(ann))
      cancel(ann, number)
    }

    fill(ann, [(shop.skull, :display, 1), (shop.jaw, :display, 1)])
    expect ann.send(placing(ann)) fails e and e.message.contains("99 items in a day")
    expect buy(ann, shop.jaw, :display, 1) == 1034
  })
}
