import calls { Edit }
import tasks
import server/scenarios { TestClient, anonymous, kill, start, wait }
import ../share/bone { Bone }
import ../share/ordering { Stage }
import ./account { joined, signed_in }
import ./catalog
import ./helpers { add_skull, available, buy, buying, cancel, canceling, casts_of, placing, pour, send_parcel, sending }
import ./main { play }
import ./molds
import ./samples { sample_bone }
import ./tracking { Progress }

test "five schools race for three casts, and exactly three get one" with scenarios {
  play(() => {
    simulate(only: [], () => {
      skull = add_skull(signed_in("admin"), 3, 0)
      schools = ["ann", "bo", "cy", "di", "ed"].map(name => joined(name))
      orders = schools.map(school => buying(school, skull, :display, 1))
      replies = tasks.map_index(schools.size, i => schools[i].post_call(orders[i]))
      expect replies.count(reply => reply.status() == 200) == 3
      expect replies.count(reply => reply.contains("1 of yours would wait")) == 2
    })
  })
}

test "an order is placed once, even if the server crashes or its disk fails" with scenarios {
  play(() => {
    skull = add_skull(signed_in("admin"), 10, 4)
    ann = joined("ann")
    (call, same_key) =
      (buying(ann, skull, :study, 3), ann.with_header("idempotency-key", "first-order"))
    _ = simulate(() => same_key.post_call(call))
    expect same_key.send(call) == 1001
    kill()
    start([])
    expect available(skull) == [1, 7]
  })
}

test "nobody orders at a price that has changed, or a bone that's off sale" with scenarios {
  play(() => {
    (admin, ann) = (signed_in("admin"), joined("ann"))
    (skull, was) = (add_skull(admin, 10, 4), sample_bone("Skull"))
    at_old_price = buying(ann, skull, :study, 1)
    dearer = Bone { ..was, study_price: 900 }
    _ = admin.send(Server.catalog.update(skull, Edit.of(was, dearer)))
    expect ann.send(at_old_price) fails e and e.message.contains("price or details of Skull")

    withdrawn = Bone { ..was, is_on_sale: false }
    _ = admin.send(Server.catalog.update(skull, Edit.of(dearer, withdrawn)))
    expect ann.send(placing(ann)) fails e
      and e.message.starts_with("Skull (study) has been taken off sale.")
    expect available(skull) == [4, 10]
  })
}

test "a visitor can't order, and a customer can't have more than forty items open" with scenarios {
  play(() => {
    (skull, ann) = (add_skull(signed_in("admin"), 10, 4), joined("ann"))
    expect anonymous().send(buying(ann, skull, :study, 1)) fails e and e.kind is :signed_out
    for _ in 0..40 { _ = buy(ann, skull, :display, 1) }
    expect buy(ann, skull, :display, 1) fails e and e.message.contains("40 items open")
    expect buy(joined("bo"), skull, :display, 1) == 1041
  })
}

test "an order that's sent or canceled stops counting as open, but not one that's partly sent"
    with scenarios {
  play(() => {
    (admin, ann) = (signed_in("admin"), joined("ann"))
    skull = add_skull(admin, 10, 0)
    for _ in 0..40 { _ = buy(ann, skull, :display, 2) }
    for is_all_sent in [false, true] {
      pour(admin, skull, [:good])
      send_parcel(admin, 1001)
      expect (ann.post_call(buying(ann, skull, :display, 1)).status() == 200) == is_all_sent
    }

    cancel(ann, 1002)
    expect buy(ann, skull, :display, 1) == 1042
    expect buy(ann, skull, :display, 1) fails e and e.message.contains("40 items open")
  })
}

fn order_and_cancel(customer: TestClient, skull: Str, times: Int) {
  for _ in 0..times { cancel(customer, buy(customer, skull, :display, 1)) }
}

test "canceling doesn't let a customer order more than a hundred items in a day" with scenarios {
  play(() => {
    (skull, ann) = (add_skull(signed_in("admin"), 10, 4), joined("ann"))
    order_and_cancel(ann, skull, 60)
    wait(12h)
    for _ in 0..39 { _ = buy(ann, skull, :display, 1) }
    order_and_cancel(ann, skull, 1)
    kill()
    start([])
    expect buy(ann, skull, :display, 1) fails e and e.message.contains("100 items")
    expect buy(joined("bo"), skull, :display, 1) == 1101

    // The first sixty stop counting a day after they were placed, and the rest still count.
    wait(11h + 59m)
    expect buy(ann, skull, :display, 1) fails e and e.message.contains("100 items")
    wait(2m)
    order_and_cancel(ann, skull, 60)
    expect buy(ann, skull, :display, 1) fails e and e.message.contains("100 items")
  })
}

// ## Sending and canceling

test "canceling passes what was made and what was booked to those who wait" with scenarios {
  play(() => {
    (admin, ann, bo) = (signed_in("admin"), joined("ann"), joined("bo"))
    skull = add_skull(admin, 2, 0)
    (anns, bos) = (buy(ann, skull, :display, 2), buy(bo, skull, :display, 2))
    before_the_pour = canceling(ann, anns)
    pour(admin, skull, [:good])
    expect ann.send(before_the_pour) fails e and e.code == "changed_elsewhere"

    cancel(ann, anns)
    expect casts_of(ann, anns) == [] and casts_of(bo, bos) == [:made(0, 1), :booked(0, 2, 0)]
  })
}

test "a cancel is stopped if a parcel has gone since the customer looked" with scenarios {
  play(() => {
    (admin, ann) = (signed_in("admin"), joined("ann"))
    skull = add_skull(admin, 5, 0)
    order = buy(ann, skull, :display, 3)
    nothing_to_pay = canceling(ann, order)
    pour(admin, skull, [:good])
    send_parcel(admin, order)
    expect ann.send(nothing_to_pay) fails e and e.code == "changed_elsewhere"
  })
}

type Meanwhile = good_pour | failed_pour | parcel | write_off

test "a cancel goes through just if the order's made and sent casts are those that were shown"
    with scenarios {
  play(() => {
    (admin, ann) = (signed_in("admin"), joined("ann"))
    skull = add_skull(admin, 9, 0)
    order = buy(ann, skull, :display, 4)
    if each(false, true) { pour(admin, skull, [:good]) }
    (as_shown, shown) = (canceling(ann, order), poured_casts(ann, order))

    for _ in 0..2 {
      match each(Meanwhile.all) {
        :good_pour => pour(admin, skull, [:good])
        :failed_pour => pour(admin, skull, [:failed])
        :parcel => _ = admin.post_call(sending(admin, order))
        :write_off => _ = admin.post_call(Server.molds.write_off(skull, 0, 1))
      }
    }

    is_as_shown = poured_casts(ann, order) == shown
    expect (ann.post_call(as_shown).status() == 200) == is_as_shown
  })
}

fn poured_casts(customer: TestClient, order: Int) -> List<Progress> {
  casts_of(customer, order).filter(cast => cast is :made(_, _) | :sent(_, _))
}

test "an order goes in parcels as it's made, and is then closed" with scenarios {
  play(() => {
    (admin, ann) = (signed_in("admin"), joined("ann"))
    skull = add_skull(admin, 5, 0)
    order = buy(ann, skull, :display, 2)
    expect send_parcel(admin, order) fails e and e.message.contains("ready")

    for stage in [Stage.booked, Stage.sent] {
      pour(admin, skull, [:good])
      send_parcel(admin, order)
      expect ann.send(Server.tracking.one(order)).summary.stage == stage
    }

    expect casts_of(ann, order) == [:sent(0, 1), :sent(0, 2)]
    expect cancel(ann, order) fails e and e.message.contains("already been sent")
    expect admin.send(Server.molds.write_off(skull, 0, 1)) fails e
      and e.message.contains("already been sent")
  })
}

test "only staff send an order, and they need a reason to cancel one" with scenarios {
  play(() => {
    (admin, ann, bo) = (signed_in("admin"), joined("ann"), joined("bo"))
    skull = add_skull(admin, 5, 0)
    order = buy(ann, skull, :display, 1)
    pour(admin, skull, [:good])
    expect send_parcel(ann, order) fails e and e.kind is :forbidden
    expect bo.send(canceling(ann, order, reason: "Mine now")) fails e and e.kind is :not_found
    expect cancel(admin, order, reason: " ") fails e and e.message == "Tell the customer why."
  })
}

test "a cast that's sent, canceled and written off at once ends up in one place" with scenarios {
  play(() => {
    (admin, ann, bo) = (signed_in("admin"), joined("ann"), joined("bo"))
    skull = add_skull(admin, 1, 0)
    (anns, bos) = (buy(ann, skull, :display, 1), buy(bo, skull, :display, 1))
    pour(admin, skull, [:good])
    (parcel, change_of_mind) = (sending(admin, anns), canceling(ann, anns))
    simulate(only: [], () => {
      is_done = tasks.map_index(3, i => match i {
        0 => admin.post_call(parcel).status() == 200
        1 => ann.post_call(change_of_mind).status() == 200
        else => admin.post_call(Server.molds.write_off(skull, 0, 1)).status() == 200
      })

      // A cancel passes the cast on to Bo, so a write-off can still follow it.
      expect match (is_done, casts_of(ann, anns), casts_of(bo, bos)) {
        ([true, false, false], [:sent(0, 1)], [:waiting(0)]) => true
        ([false, true, true], [], [:waiting(0)]) => true
        ([false, false, true], [:waiting(0)], [:waiting(1)]) => true
        else => false
      }
    })
  })
}
