// Sending an order's casts, as they're made or together.
import calls { Seen }
import tasks
import test_tabs { css }
import server/scenarios { wait }
import ../share/ordering { Stage }
import ./account { joined, signed_in }
import ./helpers {
  add_skull, buy, cancel, canceling, casts_of, fill, once_mail_has_gone, open_shop, order_together,
  place_by_form, placing, pour, send_parcel, sending, status, story,
}
import ./main { play }
import ./molds
import ./orders
import ./tracking

test "an order goes in parcels as it's made, and is then closed" with scenarios {
  play(() => {
    (admin, ann) = (signed_in("admin"), joined("ann"))
    skull = add_skull(admin, 5, 0)
    order = buy(ann, skull, :display, 2)
    expect send_parcel(admin, order) fails e and e.message.contains("ready")

    for stage in [Stage.booked, Stage.sent] {
      pour(admin, skull, [:good])
      send_parcel(admin, order)
      expect ann.send(Server.tracking.one(order)).summary.stage == stage
    }

    expect casts_of(ann, order) == [:sent(0, 1), :sent(0, 2)]
    expect cancel(ann, order) fails e and e.message.contains("already been sent")
    expect admin.send(Server.molds.write_off(skull, 0, 1)) fails e
      and e.message.contains("already been sent")
  })
}

test "only staff send an order" with scenarios {
  play(() => {
    (admin, ann) = (signed_in("admin"), joined("ann"))
    skull = add_skull(admin, 5, 0)
    order = buy(ann, skull, :display, 1)
    pour(admin, skull, [:good])
    expect send_parcel(ann, order) fails e and e.kind is :forbidden
  })
}

test "a parcel takes every made cast of every item, with one email" with scenarios {
  play(() => {
    (shop, ann) = (open_shop(:low), joined("ann"))
    fill(ann, [
      (shop.jaw, :display, 3),
      (shop.claw, :display, 1),
      (shop.skull, :study, 1),
      (shop.jaw, :study, 1),
    ])
    (order, since) = (ann.send(placing(ann)), once_mail_has_gone())
    pour(shop.admin, shop.jaw, [:good, :good, :good])
    pour(shop.admin, shop.skull, [:good])

    // One item can't be sent by itself.
    jaws = Seen.of(shop.admin.send(Server.tracking.one(order)).items[0].standing)
    expect shop.admin.send(Server.orders.send(jaws, "")) fails e and e.code == "changed_elsewhere"

    send_parcel(shop.admin, 1001)
    expect casts_of(ann, order)
      == [:sent(0, 2), :sent(0, 3), :booked(0, 4, 0), :waiting(0), :sent(0, 1), :sent(0, 1)]
    wait(1m)
    expect since.outgoing_calls("MAIL") is [mail]
      and mail.body.starts_with(
        "4 casts sent.\n2 × Jaw, display\n1 × Skull, study\n1 × Jaw, study\n\n"
      )
  })
}

test "a cast that's made after the slip is printed stops the parcel" with scenarios, test_tabs {
  play(() => {
    (shop, ann) = (open_shop(:low), joined("ann"))
    fill(ann, [(shop.skull, :study, 1), (shop.jaw, :display, 1)])
    order = ann.send(placing(ann))
    pour(shop.admin, shop.skull, [:good])
    office = shop.admin.open_tab("/orders/{order}")
    office.click("Send 1 cast")
    expect office.texts(css(".packing li")) == ["Skull, study · Mold 1, cast 1"]
    office.click("Print slip")

    pour(shop.admin, shop.jaw, [:good])
    wait(15s)
    office.click("Mark as sent")
    expect status(ann, order) == "Ready to send, $280.00" and office.count(css(".packing li")) == 2
  })
}

test "a cast that's sent, canceled and written off at once ends up in one place" with scenarios {
  play(() => {
    (admin, ann, bo) = (signed_in("admin"), joined("ann"), joined("bo"))
    skull = add_skull(admin, 1, 0)
    (anns, bos) = (buy(ann, skull, :display, 1), buy(bo, skull, :display, 1))
    pour(admin, skull, [:good])
    (parcel, change_of_mind) = (sending(admin, anns), canceling(ann, anns))
    simulate(only: [], () => {
      is_done = tasks.map_index(3, i => match i {
        0 => admin.post_call(parcel).status() == 200
        1 => ann.post_call(change_of_mind).status() == 200
        else => admin.post_call(Server.molds.write_off(skull, 0, 1)).status() == 200
      })

      // A cancel passes the cast on to Bo, so a write-off can still follow it.
      expect match (is_done, casts_of(ann, anns), casts_of(bo, bos)) {
        ([true, false, false], [:sent(0, 1)], [:waiting(0)]) => true
        ([false, true, true], [], [:waiting(0)]) => true
        ([false, false, true], [:waiting(0)], [:waiting(1)]) => true
        else => false
      }
    })
  })
}

// ## Sending together

test "an order that's to be sent together waits for its last cast, and says so"
    with scenarios, test_tabs {
  play(() => {
    (shop, ann) = (open_shop(:low), joined("ann"))
    fill(ann, [(shop.skull, :study, 1), (shop.jaw, :display, 1)])
    home = ann.open_tab("/basket")
    expect home.is_checked("Send as they're made")
    home.click("Send together")
    place_by_form(home)

    pour(shop.admin, shop.skull, [:good])
    expect send_parcel(shop.admin, 1001) fails e
      and e.message.ends_with("is held up by Jaw (display).")
    office = shop.admin.open_tab("/bench")
    expect office.count(css(".parcels li")) == 0
    office.visit("/orders/1001")
    wait(15s)
    for tab in [home, office] {
      expect tab.texts(css(".holdups li")) == ["Jaw, display: 1 to pour"]
    }

    expect not office.is_visible("Send 1 cast")

    pour(shop.admin, shop.jaw, [:good])
    expect status(ann, 1001) == "Ready to send, $280.00"
    shop.admin.send(Server.molds.write_off(shop.jaw, 0, 1))
    expect send_parcel(shop.admin, 1001) fails e
      and e.message.ends_with("is held up by Jaw (display).")
    pour(shop.admin, shop.jaw, [:good])

    since = once_mail_has_gone()
    expect home.count(css(".holdups")) == 0
    office.click("Send 2 casts")
    expect office.is_visible("Packing slip for order 1001")
    expect office.texts(css("dialog .address")) == ["Naracoorte High 1 Cave Road"]
    expect office.texts(css(".packing li"))
      == ["Skull, study · Mold 1, cast 1", "Jaw, display · Mold 1, cast 2"]
    office.click("Print slip")
    expect status(ann, 1001) == "Ready to send, $280.00"
    office.click("Mark as sent")
    wait(1m)
    expect status(ann, 1001) == "Sent, $280.00" and since.outgoing_calls("MAIL").size == 1
  })
}

test "canceling the item that holds an order up lets the rest go" with scenarios {
  play(() => {
    shop = open_shop(:low)
    ann = order_together(shop, shop.claw)
    pour(shop.admin, shop.skull, [:good])
    cancel(ann, 1001, item: 1)
    expect status(ann, 1001) == "Ready to send, $240.00"
    send_parcel(shop.admin, 1001)
    expect status(ann, 1001) == "Sent, $240.00"
    expect ann.send(Server.orders.switch_to_as_made(1001)) fails e
      and e.message.contains("already been sent")
  })
}

test "its customer or staff switch an order to be sent as it's made, for good"
    with scenarios, test_tabs {
  play(() => {
    shop = open_shop(:low)
    ann = order_together(shop, shop.claw)
    pour(shop.admin, shop.skull, [:good])
    expect joined("bo").send(Server.orders.switch_to_as_made(1001)) fails e and e.kind is :not_found

    is_staff = each(false, true)
    tab = (if is_staff { shop.admin } else { ann }).open_tab("/orders/1001")
    expect tab.texts(css(".holdups li")) == ["Claw, display: 1 waiting"]
    tab.click("Send as they're made instead")
    tab.click("Switch")
    who = if is_staff { "the fossil site" } else { "the customer" }
    expect story(ann, 1001).last() == "Switched to “Send as they're made” by {who}."
    expect tab.texts(css(".sending")) == ["Send as they're made"]
      and tab.count(css(".facts button")) == 0

    send_parcel(shop.admin, 1001)
    expect status(ann, 1001) == "Waiting for a mold, $255.00"
    expect ann.send(Server.orders.switch_to_as_made(1001)) fails e and e.message.contains("already")
    expect ann.send(Server.tracking.one(1001)).sending is :as_made
  })
}

test "a set that's sent as one of its casts is written off goes whole or not at all"
    with scenarios {
  play(() => {
    shop = open_shop(:low)
    ann = order_together(shop, shop.jaw)
    for bone in [shop.skull, shop.jaw] { pour(shop.admin, bone, [:good]) }
    parcel = sending(shop.admin, 1001)
    simulate(only: [], () => {
      is_done = tasks.map_index(2, i => match i {
        0 => shop.admin.post_call(parcel).status() == 200
        else => shop.admin.post_call(Server.molds.write_off(shop.jaw, 0, 1)).status() == 200
      })

      expect match (is_done, casts_of(ann, 1001)) {
        ([true, false], [:sent(0, 1), :sent(0, 1)]) => true
        ([false, true], [:made(0, 1), :booked(0, 2, 0)]) => true
        else => false
      }
    })
  })
}
