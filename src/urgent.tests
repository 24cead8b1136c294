// Marking an order as urgent, and taking the mark off.
import tasks
import test_tabs { css }
import server/scenarios { TestClient, anonymous, kill, start, wait }
import ../share/limits { Limits }
import ./account { joined }
import ./helpers {
  Shop, buy, casts_of, fill, next_on, numbers, once_mail_has_gone, open_full_shop, open_shop,
  placing, pour, seen_by, status, story,
}
import ./main { play }
import ./molds
import ./people { invited }
import ./orders
import ./tracking
import ./pours

// Returns the shop, Ann and Bo. The jaw's mold has 8 casts, of which 5 are sharp and released.
fn set_up() -> (Shop, TestClient, TestClient) {
  (open_shop(jaw_casts: 8, sharp_jaws: 5), joined("ann"), joined("bo"))
}

fn Shop.mark(self, order: Int) { @admin.send(Server.orders.set_urgent(order, true)) }

fn Shop.unmark(self, order: Int) { @admin.send(Server.orders.set_urgent(order, false)) }

fn is_urgent(person: TestClient, order: Int) -> Bool {
  person.send(Server.tracking.one(order)).summary.is_urgent
}

test "an urgent order is poured first, and without the mark it goes back to its turn"
    with scenarios {
  play(() => {
    (shop, ann, bo) = set_up()
    (anns, bos) = (buy(ann, shop.jaw, :display, 3), buy(bo, shop.jaw, :display, 2))
    since = once_mail_has_gone()
    shop.mark(bos)
    expect numbers(bo, bos) == [[1, 2]] and numbers(ann, anns) == [[3, 4, 5]]
    expect is_urgent(bo, bos) and not is_urgent(ann, anns)
    expect shop.mark(bos) fails e and e.message == "This order is already urgent."

    kill()
    start([])
    pour(shop.admin, shop.jaw, [:good])
    shop.unmark(bos)
    expect casts_of(bo, bos) == [:made(0, 1), :booked(0, 5, 3)]
      and numbers(ann, anns) == [[2, 3, 4]]
    expect not is_urgent(bo, bos)
    expect shop.unmark(bos) fails e and e.message == "This order isn't urgent."

    expect status(ann, anns) == "Accepted, $120.00" and status(bo, bos) == "Accepted, $80.00"
    expect story(ann, anns).size == 1
      and story(bo, bos)[1..] == [
        "Marked as urgent by the fossil site.",
        "1 cast made.\n1 × Jaw, display",
        "The fossil site took off the urgent mark.",
      ]
    wait(1m)
    expect since.outgoing_calls("MAIL").is_empty()
  })
}

test "an urgent display order is poured ahead of a study order" with scenarios {
  play(() => {
    (shop, ann, bo) = set_up()
    (anns, bos) = (buy(ann, shop.jaw, :study, 1), buy(bo, shop.jaw, :display, 2))
    shop.mark(bos)
    expect numbers(bo, bos) == [[1, 2]] and numbers(ann, anns) == [[3]]
    pour(shop.admin, shop.jaw, [:good, :good, :good])
    expect casts_of(bo, bos) == [:made(0, 1), :made(0, 2)] and casts_of(ann, anns) == [:made(0, 3)]
  })
}

test "it puts no study cast past the sharp limit, and takes none that's saved" with scenarios {
  play(() => {
    (shop, ann, bo) = set_up()
    fill(ann, [(shop.jaw, :study, 4), (shop.skull, :study, 1), (shop.skull, :display, 1)])
    fill(bo, [(shop.jaw, :display, 3), (shop.skull, :display, 2)])
    (anns, bos) = (ann.send(placing(ann)), bo.send(placing(bo)))
    shop.mark(bos)
    expect numbers(bo, bos) == [[1, 6, 7], [5, 6]]
      and numbers(ann, anns) == [[2, 3, 4, 5], [1], [7]]
  })
}

test "the oldest urgent order goes first on every mold, whenever it was marked" with scenarios {
  play(() => {
    ((shop, ann, bo), cy) = (set_up(), joined("cy"))
    for customer in [ann, bo, cy] {
      fill(customer, [(shop.skull, :study, 1), (shop.jaw, :display, 1)])
      _ = customer.send(placing(customer))
    }

    shop.mark(1003)
    shop.mark(1002)
    expect numbers(bo, 1002) == [[1], [1]]
    expect numbers(cy, 1003) == [[2], [2]]
    expect numbers(ann, 1001) == [[3], [3]]
  })
}

test "a failed pour pushes off an older order before an urgent one" with scenarios {
  play(() => {
    (shop, ann, bo) = set_up()
    (anns, bos) = (buy(ann, shop.jaw, :display, 6), buy(bo, shop.jaw, :display, 2))
    since = once_mail_has_gone()
    shop.mark(bos)
    pour(shop.admin, shop.jaw, [:failed])
    expect numbers(bo, bos) == [[2, 3]] and numbers(ann, anns) == [[4, 5, 6, 7, 8, 0]]
    wait(1m)
    expect since.outgoing_calls("MAIL").size == 1
    expect since.outgoing_calls("MAIL ann@example.com") is [mail]
      and mail.body.starts_with("A pour failed, so 1 cast must wait for a new mold.")
  })
}

test "an urgent order is first in line for a new mold" with scenarios {
  play(() => {
    (shop, ann, bo) = set_up()
    (anns, bos) = (buy(ann, shop.claw, :display, 2), buy(bo, shop.claw, :display, 2))
    shop.mark(bos)
    expect casts_of(bo, bos) == [:waiting(0), :waiting(1)]
    shop.admin.send(Server.molds.add(shop.claw, Limits { expected: 3, sharp: 0 }))
    expect numbers(bo, bos) == [[1, 2]] and casts_of(ann, anns) == [:booked(0, 3, 2), :waiting(0)]
  })
}

test "only staff mark an order or unmark it, and only while it's open" with scenarios {
  play(() => {
    ((shop, _, bo), (pat, _)) = (set_up(), invited("pat", :preparator))
    order = buy(bo, shop.jaw, :display, 1)
    expect bo.send(Server.orders.set_urgent(order, true)) fails e and e.kind is :forbidden
    expect anonymous().send(Server.orders.set_urgent(order, true)) fails e and e.kind is :signed_out
    pat.send(Server.orders.set_urgent(order, true))
    expect bo.send(Server.orders.set_urgent(order, false)) fails e and e.kind is :forbidden
    expect is_urgent(bo, order)

    if each(false, true) {
      bo.send(Server.orders.cancel(seen_by(bo, order), ""))
    } else {
      pour(pat, shop.jaw, [:good])
      pat.send(Server.orders.send(seen_by(pat, order), ""))
    }

    expect not is_urgent(bo, order)
    expect shop.mark(order) fails e and e.message.contains("already been sent or canceled")
    expect shop.unmark(order) fails e and e.message.contains("already been sent or canceled")
    expect shop.mark(order + 1) fails e and e.kind is :not_found
  })
}

test "if two staff mark an order during a pour, it's marked once and the cast goes to whom was shown"
    with scenarios {
  play(() => {
    ((shop, ann, bo), (pat, _)) = (set_up(), invited("pat", :preparator))
    (anns, bos) = (buy(ann, shop.jaw, :display, 1), buy(bo, shop.jaw, :display, 1))
    for_ann = next_on(pat, shop.jaw)
    simulate(only: [], () => {
      is_done = tasks.map_index(3, i => match i {
        0 => pat.post_call(Server.pours.record(for_ann, :good, "")).status() == 200
        1 => pat.post_call(Server.orders.set_urgent(bos, true)).status() == 200
        else => shop.admin.post_call(Server.orders.set_urgent(bos, true)).status() == 200
      })

      expect is_done[1] != is_done[2] and story(bo, bos).size == 2
      expect match (is_done[0], casts_of(ann, anns), casts_of(bo, bos)) {
        (true, [:made(0, 1)], [:booked(0, 2, 0)]) => true
        (false, [:booked(0, 2, 1)], [:booked(0, 1, 0)]) => true
        else => false
      }
    })
  })
}

test "marking the order whose cast is next doesn't stop that pour" with scenarios {
  play(() => {
    (shop, ann, _) = set_up()
    order = buy(ann, shop.jaw, :display, 1)
    next = next_on(shop.admin, shop.jaw)
    shop.mark(order)
    shop.admin.send(Server.pours.record(next, :good, ""))
    expect casts_of(ann, order) == [:made(0, 1)]
  })
}

// ## Through the page

// How many times "Urgent" shows on each of these screens.
fn badges(person: TestClient, paths: [Text]) -> List<Int> {
  paths.map(path => person.open_tab(path).count(css(".badge", text: "Urgent")))
}

test "an order's page, both lists and the bench show that it's urgent, until it isn't or is closed"
    with scenarios, test_tabs {
  play(() => {
    (shop, ann, bo) = set_up()
    (anns, bos) = (buy(ann, shop.jaw, :display, 3), buy(bo, shop.jaw, :display, 2))
    staffs: List<Text> = ["/orders/{bos}", "/all-orders", "/bench", "/bench/bones/{shop.jaw}"]
    his: List<Text> = ["/orders/{bos}", "/orders"]
    office = shop.admin.open_tab("/orders/{bos}")
    office.click("Mark as urgent")
    expect office.texts(css(".history .prose"))[0] == "Marked as urgent by the fossil site."
    expect badges(shop.admin, staffs) == [1, 1, 1, 1] and badges(bo, his) == [1, 1]
    expect shop.admin.open_tab("/all-orders").texts(css("tr:has(.urgent) .row-link")) == ["{bos}"]
    expect not bo.open_tab("/orders/{bos}").is_visible("Take off urgent mark")

    home = ann.open_tab("/orders/{anns}")
    home.click("Casts of Jaw, display")
    expect home.texts(css(".casts li > div"))
      == ["Mold 1, cast 3", "Mold 1, cast 4", "Mold 1, cast 5"]
    for path in ["/orders/{anns}", "/orders", "/bones/{shop.jaw}"] {
      home.visit(path)
      expect not home.screen().lower_ascii().contains("urgent")
        and not home.screen().contains("{bos}")
    }

    if each(false, true) {
      office.click("Take off urgent mark")
    } else {
      bo.send(Server.orders.cancel(seen_by(bo, bos), ""))
    }

    expect badges(shop.admin, staffs) == [0, 0, 0, 0] and badges(bo, his) == [0, 0]
  })
}

test "the bench shows an urgent order that isn't next, or is waiting, and lists its mold sooner"
    with scenarios, test_tabs {
  play(() => {
    (shop, ann, bo) = set_up()
    fill(ann, [(shop.jaw, :display, 1), (shop.claw, :display, 1)])
    fill(bo, [(shop.skull, :display, 2), (shop.claw, :display, 1)])
    for customer in [ann, bo] { _ = customer.send(placing(customer)) }
    office = shop.admin.open_tab("/bench")
    expect office.texts(css(".job h3 a")) == ["Jaw", "Skull"]

    shop.mark(1002)
    office.reload()
    expect office.texts(css(".job h3 a")) == ["Skull", "Jaw"]
    expect office.texts(css(".later .number")) == ["From cast 5"]
    expect office.texts(css(".tag:has(.urgent) a")) == ["Naracoorte High (1002)"]
    expect office.texts(css(".shortages .badge")) == ["Urgent", "2 display"]

    office.visit("/bench/bones/{shop.claw}")
    expect office.texts(css(".waiting a")) == ["Naracoorte High (1002)", "Naracoorte High (1001)"]
    expect office.texts(css(".waiting .badge")) == ["Display", "Urgent", "Display"]
  })
}

fn pour_next(staff: TestClient) -> List<Text> { staff.open_tab("/bench").texts(css(".job h3 a")) }

test "\"Pour next\" lists the molds that have an urgent cast first, by their oldest urgent order"
    with scenarios, test_tabs {
  play(() => {
    (shop, ann, bo, cy) = (open_full_shop(), joined("ann"), joined("bo"), joined("cy"))
    _ = (buy(ann, shop.jaw, :study, 1), buy(bo, shop.skull, :study, 1))
    (jaws, claws) = (buy(cy, shop.jaw, :display, 1), buy(ann, shop.claw, :display, 1))
    expect pour_next(shop.admin) == ["Jaw", "Skull", "Claw"]
    shop.mark(claws)
    expect pour_next(shop.admin) == ["Claw", "Jaw", "Skull"]
    shop.mark(jaws)
    expect pour_next(shop.admin) == ["Jaw", "Claw", "Skull"]
    shop.unmark(claws)
    expect pour_next(shop.admin) == ["Jaw", "Skull", "Claw"]
    shop.unmark(jaws)
    expect pour_next(shop.admin) == ["Jaw", "Skull", "Claw"]
  })
}
