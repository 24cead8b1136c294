// Marking an order as urgent, and taking the mark off.
import tasks
import test_tabs { css }
import server/scenarios { TestClient, anonymous, kill, start, wait }
import ../share/mold_limits { Limits }
import ./account { joined }
import ./helpers {
  buy, cancel, casts_of, fill, mark, next_on, numbers, once_mail_has_gone, open_shop, placing, pour,
  send_parcel, status, story, unmark,
}
import ./main { play }
import ./molds
import ./orders
import ./people { invited }
import ./pours
import ./tracking

fn is_urgent(person: TestClient, order: Int) -> Bool {
  person.send(Server.tracking.one(order)).summary.is_urgent
}

test "an urgent order is poured first, and without the mark it goes back to its turn"
    with scenarios {
  play(() => {
    (shop, ann, bo) = (open_shop(:full), joined("ann"), joined("bo"))
    (anns, bos) = (buy(ann, shop.jaw, :display, 3), buy(bo, shop.jaw, :display, 2))
    since = once_mail_has_gone()
    mark(shop.admin, bos)
    expect numbers(bo, bos) == [[1, 2]] and numbers(ann, anns) == [[3, 4, 5]]
    expect is_urgent(bo, bos) and not is_urgent(ann, anns)
    expect mark(shop.admin, bos) fails e and e.message == "This order is already urgent."

    kill()
    start([])
    pour(shop.admin, shop.jaw, [:good])
    unmark(shop.admin, bos)
    expect casts_of(bo, bos) == [:made(0, 1), :booked(0, 5, 3)]
      and numbers(ann, anns) == [[2, 3, 4]]
    expect not is_urgent(bo, bos)
    expect unmark(shop.admin, bos) fails e and e.message == "This order isn't urgent."

    expect status(ann, anns) == "Accepted, $120.00" and status(bo, bos) == "Accepted, $80.00"
    expect story(ann, anns).size == 1
      and story(bo, bos)[1..] == [
        "Marked as urgent by the fossil site.",
        "1 cast made.\n1 × Jaw, display",
        "The fossil site took off the urgent mark.",
      ]
    wait(1m)
    expect since.outgoing_calls("MAIL").is_empty()
  })
}

test "an urgent display order is poured ahead of a study order" with scenarios {
  play(() => {
    (shop, ann, bo) = (open_shop(:full), joined("ann"), joined("bo"))
    (anns, bos) = (buy(ann, shop.jaw, :study, 1), buy(bo, shop.jaw, :display, 2))
    mark(shop.admin, bos)
    expect numbers(bo, bos) == [[1, 2]] and numbers(ann, anns) == [[3]]
    pour(shop.admin, shop.jaw, [:good, :good, :good])
    expect casts_of(bo, bos) == [:made(0, 1), :made(0, 2)] and casts_of(ann, anns) == [:made(0, 3)]
  })
}

test "it puts no study cast past the sharp limit, and takes none that's saved" with scenarios {
  play(() => {
    (shop, ann, bo) = (open_shop(:full), joined("ann"), joined("bo"))
    fill(ann, [(shop.jaw, :study, 4), (shop.skull, :study, 1), (shop.skull, :display, 1)])
    fill(bo, [(shop.jaw, :display, 3), (shop.skull, :display, 2)])
    (anns, bos) = (ann.send(placing(ann)), bo.send(placing(bo)))
    mark(shop.admin, bos)
    expect numbers(bo, bos) == [[1, 6, 7], [5, 6]]
      and numbers(ann, anns) == [[2, 3, 4, 5], [1], [7]]
  })
}

test "the oldest urgent order goes first on every mold, whenever it was marked" with scenarios {
  play(() => {
    (shop, ann, bo, cy) = (open_shop(:full), joined("ann"), joined("bo"), joined("cy"))
    for customer in [ann, bo, cy] {
      fill(customer, [(shop.skull, :study, 1), (shop.jaw, :display, 1)])
      _ = customer.send(placing(customer))
    }

    mark(shop.admin, 1003)
    mark(shop.admin, 1002)
    expect numbers(bo, 1002) == [[1], [1]]
    expect numbers(cy, 1003) == [[2], [2]]
    expect numbers(ann, 1001) == [[3], [3]]
  })
}

test "a failed pour pushes off an older order before an urgent one" with scenarios {
  play(() => {
    (shop, ann, bo) = (open_shop(:full), joined("ann"), joined("bo"))
    (anns, bos) = (buy(ann, shop.jaw, :display, 6), buy(bo, shop.jaw, :display, 2))
    since = once_mail_has_gone()
    mark(shop.admin, bos)
    pour(shop.admin, shop.jaw, [:failed])
    expect numbers(bo, bos) == [[2, 3]] and numbers(ann, anns) == [[4, 5, 6, 7, 8, 0]]
    wait(1m)
    expect since.outgoing_calls("MAIL").size == 1
    expect since.outgoing_calls("MAIL ann@example.com") is [mail]
      and mail.body.starts_with("A pour failed, so 1 cast must wait for a new mold.")
  })
}

test "once an urgent order has had the spare sharp casts, a failure pushes a study cast off"
    with scenarios {
  play(() => {
    (shop, ann, bo) = (open_shop(:full), joined("ann"), joined("bo"))
    (anns, bos) = (buy(ann, shop.jaw, :study, 3), buy(bo, shop.jaw, :display, 2))
    mark(shop.admin, bos)
    pour(shop.admin, shop.jaw, [:good, :good, :failed])
    expect casts_of(bo, bos) == [:made(0, 1), :made(0, 2)] and numbers(ann, anns) == [[4, 5, 0]]
  })
}

test "an urgent order is first in line for a new mold" with scenarios {
  play(() => {
    (shop, ann, bo) = (open_shop(:low), joined("ann"), joined("bo"))
    (anns, bos) = (buy(ann, shop.claw, :display, 2), buy(bo, shop.claw, :display, 2))
    mark(shop.admin, bos)
    expect casts_of(bo, bos) == [:waiting(0), :waiting(1)]
    shop.admin.send(Server.molds.add(shop.claw, Limits { expected: 3, sharp: 0 }))
    expect numbers(bo, bos) == [[1, 2]] and casts_of(ann, anns) == [:booked(0, 3, 2), :waiting(0)]
  })
}

test "only staff mark an order or unmark it, and only while it's open" with scenarios {
  play(() => {
    (shop, bo, (pat, _)) = (open_shop(:full), joined("bo"), invited("pat", :preparator))
    order = buy(bo, shop.jaw, :display, 1)
    expect mark(bo, order) fails e and e.kind is :forbidden
    expect anonymous().send(Server.orders.set_urgent(order, true)) fails e and e.kind is :signed_out
    mark(pat, order)
    expect unmark(bo, order) fails e and e.kind is :forbidden
    expect is_urgent(bo, order)

    if each(false, true) {
      cancel(bo, order)
    } else {
      pour(pat, shop.jaw, [:good])
      send_parcel(pat, order)
    }

    expect not is_urgent(bo, order)
    expect mark(shop.admin, order) fails e and e.message.contains("already been sent or canceled")
    expect unmark(shop.admin, order) fails e and e.message.contains("already been sent or canceled")
    expect mark(shop.admin, order + 1) fails e and e.kind is :not_found
  })
}

test "if two staff mark an order during a pour, it's marked once and the cast goes to whom was shown"
    with scenarios {
  play(() => {
    (shop, ann, bo) = (open_shop(:full), joined("ann"), joined("bo"))
    (pat, _) = invited("pat", :preparator)
    (anns, bos) = (buy(ann, shop.jaw, :display, 1), buy(bo, shop.jaw, :display, 1))
    for_ann = next_on(pat, shop.jaw)
    simulate(only: [], () => {
      is_done = tasks.map_index(3, i => match i {
        0 => pat.post_call(Server.pours.record(for_ann, :good, "")).status() == 200
        1 => pat.post_call(Server.orders.set_urgent(bos, true)).status() == 200
        else => shop.admin.post_call(Server.orders.set_urgent(bos, true)).status() == 200
      })

      expect is_done[1] != is_done[2] and story(bo, bos).size == 2
      expect match (is_done[0], casts_of(ann, anns), casts_of(bo, bos)) {
        (true, [:made(0, 1)], [:booked(0, 2, 0)]) => true
        (false, [:booked(0, 2, 1)], [:booked(0, 1, 0)]) => true
        else => false
      }
    })
  })
}

test "marking the order whose cast is next doesn't stop that pour" with scenarios {
  play(() => {
    (shop, ann) = (open_shop(:full), joined("ann"))
    order = buy(ann, shop.jaw, :display, 1)
    next = next_on(shop.admin, shop.jaw)
    mark(shop.admin, order)
    shop.admin.send(Server.pours.record(next, :good, ""))
    expect casts_of(ann, order) == [:made(0, 1)]
  })
}

// ## Through the page

// How many times "Urgent" shows on each of these screens.
fn badges(person: TestClient, paths: [Text]) -> List<Int> {
  paths.map(path => person.open_tab(path).count(css(".badge", text: "Urgent")))
}

test "an order's page, both lists and the bench show that it's urgent, until it isn't or is closed"
    with scenarios, test_tabs {
  play(() => {
    (shop, ann, bo) = (open_shop(:full), joined("ann"), joined("bo"))
    (anns, bos) = (buy(ann, shop.jaw, :display, 3), buy(bo, shop.jaw, :display, 2))
    staffs: List<Text> = ["/orders/{bos}", "/all-orders", "/bench", "/bench/bones/{shop.jaw}"]
    his: List<Text> = ["/orders/{bos}", "/orders"]
    office = shop.admin.open_tab("/orders/{bos}")
    office.click("Mark as urgent")
    expect office.texts(css(".history .prose"))[0] == "Marked as urgent by the fossil site."
    expect badges(shop.admin, staffs) == [1, 1, 1, 1] and badges(bo, his) == [1, 1]
    expect shop.admin.open_tab("/all-orders").texts(css("tr:has(.urgent) .row-link")) == ["{bos}"]
    expect not bo.open_tab("/orders/{bos}").is_visible("Take off urgent mark")

    home = ann.open_tab("/orders/{anns}")
    home.click("Casts of Jaw, display")
    expect home.texts(css(".casts li > div"))
      == ["Mold 1, cast 3", "Mold 1, cast 4", "Mold 1, cast 5"]
    for path in ["/orders/{anns}", "/orders", "/bones/{shop.jaw}"] {
      home.visit(path)
      expect not home.screen().lower_ascii().contains("urgent")
        and not home.screen().contains("{bos}")
    }

    if each(false, true) { office.click("Take off urgent mark") } else { cancel(bo, bos) }

    expect badges(shop.admin, staffs) == [0, 0, 0, 0] and badges(bo, his) == [0, 0]
  })
}
