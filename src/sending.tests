// Sending an order that has several items, as they're made or together.
import calls { Seen }
import tasks
import test_tabs { css }
import server/scenarios { TestClient, wait }
import ../share/ordering { Checkout }
import ./account { joined }
import ./helpers { Shop, buy, cancel, casts_of, fill, mark, once_mail_has_gone, open_shop, place_by_form, placing, pour, send_parcel, sending, status, story }
import ./main { play }
import ./molds
import ./orders
import ./samples { delivery }
import ./tracking

// Ann orders a study skull and a display cast of the other bone, to be sent together.
fn order_together(shop: Shop, other_bone: Str) -> TestClient {
  ann = joined("ann")
  fill(ann, [(shop.skull, :study, 1), (other_bone, :display, 1)])
  expect ann.send(placing(ann, checkout: Checkout { ..delivery(), sending: :together })) == 1001
  ann
}

test "a parcel takes every made cast of every item, with one email" with scenarios {
  play(() => {
    (shop, ann) = (open_shop(:low), joined("ann"))
    fill(ann, [
      (shop.jaw, :display, 3),
      (shop.claw, :display, 1),
      (shop.skull, :study, 1),
      (shop.jaw, :study, 1),
    ])
    (order, since) = (ann.send(placing(ann)), once_mail_has_gone())
    pour(shop.admin, shop.jaw, [:good, :good, :good])
    pour(shop.admin, shop.skull, [:good])

    // One item can't be sent by itself.
    jaws = Seen.of(shop.admin.send(Server.tracking.one(order)).items[0].standing)
    expect shop.admin.send(Server.orders.send(jaws, "")) fails e and e.code == "changed_elsewhere"

    send_parcel(shop.admin, 1001)
    expect casts_of(ann, order)
      == [:sent(0, 2), :sent(0, 3), :booked(0, 4, 0), :waiting(0), :sent(0, 1), :sent(0, 1)]
    wait(1m)
    expect since.outgoing_calls("MAIL") is [mail]
      and mail.body.starts_with(
        "4 casts sent.\n2 × Jaw, display\n1 × Skull, study\n1 × Jaw, study\n\n"
      )
  })
}

test "an order that's to be sent together waits for its last cast, and says so"
    with scenarios, test_tabs {
  play(() => {
    (shop, ann) = (open_shop(:low), joined("ann"))
    fill(ann, [(shop.skull, :study, 1), (shop.jaw, :display, 1)])
    home = ann.open_tab("/basket")
    expect home.is_checked("Send as they're made")
    home.click("Send together")
    place_by_form(home)

    pour(shop.admin, shop.skull, [:good])
    expect send_parcel(shop.admin, 1001) fails e
      and e.message.ends_with("is held up by Jaw (display).")
    office = shop.admin.open_tab("/bench")
    expect office.count(css(".parcels li")) == 0
    office.visit("/orders/1001")
    wait(15s)
    for tab in [home, office] {
      expect tab.texts(css(".holdups li")) == ["Jaw, display: 1 to pour"]
    }

    expect not office.is_visible("Send 1 cast")

    pour(shop.admin, shop.jaw, [:good])
    expect status(ann, 1001) == "Ready to send, $280.00"
    shop.admin.send(Server.molds.write_off(shop.jaw, 0, 1))
    expect send_parcel(shop.admin, 1001) fails e
      and e.message.ends_with("is held up by Jaw (display).")
    pour(shop.admin, shop.jaw, [:good])

    since = once_mail_has_gone()
    expect home.count(css(".holdups")) == 0
    office.click("Send 2 casts")
    expect office.is_visible("Packing slip for order 1001")
    expect office.texts(css("dialog .address")) == ["Naracoorte High 1 Cave Road"]
    expect office.texts(css(".packing li"))
      == ["Skull, study · Mold 1, cast 1", "Jaw, display · Mold 1, cast 2"]
    office.click("Print slip")
    expect status(ann, 1001) == "Ready to send, $280.00"
    office.click("Mark as sent")
    wait(1m)
    expect status(ann, 1001) == "Sent, $280.00" and since.outgoing_calls("MAIL").size == 1
  })
}

test "the bench lists a set to send once it's all made, in one row" with scenarios, test_tabs {
  play(() => {
    shop = open_shop(:full)
    _ = order_together(shop, shop.jaw)
    pour(shop.admin, shop.skull, [:good])
    office = shop.admin.open_tab("/bench")
    expect office.count(css(".parcels li")) == 0
    expect office.is_visible("No order has casts that can be sent now.")
    expect office.texts(css(".stats dd"))[2] == "1"  // It's still made and not yet sent.

    pour(shop.admin, shop.jaw, [:good])
    office.reload()
    expect office.texts(css(".parcels li a")) == ["Naracoorte High (1001)"]
    expect office.texts(css(".parcels small")) == ["1 × Skull, study", "1 × Jaw, display"]
    expect office.texts(css(".parcels .badge")) == ["Send together"]
  })
}

test "the bench lists an order that's partly made unless it's held up, and urgent ones first"
    with scenarios, test_tabs {
  play(() => {
    shop = open_shop(:low)
    ann = order_together(shop, shop.claw)
    _ = buy(ann, shop.jaw, :display, 3)
    _ = buy(ann, shop.skull, :study, 1)
    for bone in [shop.skull, shop.jaw] { pour(shop.admin, bone, [:good, :good]) }
    office = shop.admin.open_tab("/bench")
    expect office.texts(css(".parcels li a"))
      == ["Naracoorte High (1002)", "Naracoorte High (1003)"]

    ann.send(Server.orders.switch_to_as_made(1001))
    mark(shop.admin, 1003)
    office.reload()
    expect office.texts(css(".parcels li a"))
      == [1003, 1001, 1002].map(it => "Naracoorte High ({it})")
    expect office.texts(css(".parcels small"))
      == ["1 × Skull, study", "1 × Skull, study", "2 × Jaw, display"]
    expect office.texts(css(".parcels .badge")) == ["Urgent"]
  })
}

test "a cast that's made after the slip is printed stops the parcel" with scenarios, test_tabs {
  play(() => {
    (shop, ann) = (open_shop(:low), joined("ann"))
    fill(ann, [(shop.skull, :study, 1), (shop.jaw, :display, 1)])
    order = ann.send(placing(ann))
    pour(shop.admin, shop.skull, [:good])
    office = shop.admin.open_tab("/orders/{order}")
    office.click("Send 1 cast")
    expect office.texts(css(".packing li")) == ["Skull, study · Mold 1, cast 1"]
    office.click("Print slip")

    pour(shop.admin, shop.jaw, [:good])
    wait(15s)
    office.click("Mark as sent")
    expect status(ann, order) == "Ready to send, $280.00" and office.count(css(".packing li")) == 2
  })
}

test "canceling the item that holds an order up lets the rest go" with scenarios {
  play(() => {
    shop = open_shop(:low)
    ann = order_together(shop, shop.claw)
    pour(shop.admin, shop.skull, [:good])
    cancel(ann, 1001, item: 1)
    expect status(ann, 1001) == "Ready to send, $240.00"
    send_parcel(shop.admin, 1001)
    expect status(ann, 1001) == "Sent, $240.00"
    expect ann.send(Server.orders.switch_to_as_made(1001)) fails e
      and e.message.contains("already been sent")
  })
}

test "its customer or staff switch an order to be sent as it's made, for good"
    with scenarios, test_tabs {
  play(() => {
    shop = open_shop(:low)
    ann = order_together(shop, shop.claw)
    pour(shop.admin, shop.skull, [:good])
    expect joined("bo").send(Server.orders.switch_to_as_made(1001)) fails e and e.kind is :not_found

    is_staff = each(false, true)
    tab = (if is_staff { shop.admin } else { ann }).open_tab("/orders/1001")
    expect tab.texts(css(".holdups li")) == ["Claw, display: 1 waiting"]
    tab.click("Send as they're made instead")
    tab.click("Switch")
    who = if is_staff { "the fossil site" } else { "the customer" }
    expect story(ann, 1001).last() == "Switched to “Send as they're made” by {who}."
    expect tab.texts(css(".sending")) == ["Send as they're made"]
      and tab.count(css(".facts button")) == 0

    send_parcel(shop.admin, 1001)
    expect status(ann, 1001) == "Waiting for a mold, $255.00"
    expect ann.send(Server.orders.switch_to_as_made(1001)) fails e and e.message.contains("already")
    expect ann.send(Server.tracking.one(1001)).sending is :as_made
  })
}

test "a set that's sent as one of its casts is written off goes whole or not at all"
    with scenarios {
  play(() => {
    shop = open_shop(:low)
    ann = order_together(shop, shop.jaw)
    for bone in [shop.skull, shop.jaw] { pour(shop.admin, bone, [:good]) }
    parcel = sending(shop.admin, 1001)
    simulate(only: [], () => {
      is_done = tasks.map_index(2, i => match i {
        0 => shop.admin.post_call(parcel).status() == 200
        else => shop.admin.post_call(Server.molds.write_off(shop.jaw, 0, 1)).status() == 200
      })

      expect match (is_done, casts_of(ann, 1001)) {
        ([true, false], [:sent(0, 1), :sent(0, 1)]) => true
        ([false, true], [:made(0, 1), :booked(0, 2, 0)]) => true
        else => false
      }
    })
  })
}
