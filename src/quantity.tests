// A basket's quantity box, on a link that's slow or down.
import random
import test_tabs { role }
import server/scenarios { TestClient, wait }
import ./account { joined }
import ./basket
import ./helpers { fill, open_shop, place_by_form, type_delivery }
import ./main { play }
import ./tracking

const jaws = "How many of Jaw, display"

fn saved(customer: TestClient) -> List<Int> {
  customer.send(Server.basket.mine()).items.map(it => Int(it.quantity))
}

fn ordered(customer: TestClient) -> List<Int> {
  customer.send(Server.tracking.one(1001)).summary.items.map(it => it.quantity)
}

test "on a slow link, every key press in the quantity counts" with scenarios, test_tabs {
  play(() => {
    (shop, ann) = (open_shop(:full), joined("ann"))
    fill(ann, [(shop.jaw, :display, 2)])
    tab = ann.open_tab("/basket")
    for quantity in 3..=8 {
      tab.set_network(:late_request(300ms), optional: true)
      tab.press_in(jaws, "down")
      expect tab.value(jaws) == "{quantity}"
      wait(150ms)
      expect tab.value(jaws) == "{quantity}"
    }

    wait(5s)
    expect tab.value(jaws) == "8" and saved(ann) == [8]
    place_by_form(tab)
    wait(5s)
    expect ordered(ann) == [8]
  })
}

test "a quantity that can't be saved goes back to the saved one, and the page says so"
    with scenarios, test_tabs {
  play(() => {
    (shop, ann) = (open_shop(:full), joined("ann"))
    fill(ann, [(shop.jaw, :display, 2)])
    tab = ann.open_tab("/basket")
    tab.press_in(jaws, "down")
    tab.set_network(:offline)
    for _ in 0..3 { tab.press_in(jaws, "down") }
    expect tab.value(jaws) == "6" and tab.is_disabled("Place order")
    wait(40s)
    expect tab.value(jaws) == "3"
    expect tab.has_text(role(:alert), "{jaws}: The server can't be reached.")

    tab.set_network(:ok)
    wait(15s)
    expect saved(ann) == [3]
    place_by_form(tab)
    expect ordered(ann) == [3]
  })
}

test "whatever the link does, the boxes and then the order have what was last chosen" (seed: u32)
    with scenarios, test_tabs {
  set_time_limit(5m)
  play(() => {
    (shop, ann) = (open_shop(:full), joined("ann"))
    fill(ann, [(shop.jaw, :display, 15), (shop.skull, :study, 15)])
    (tab, boxes) = (ann.open_tab("/basket"), [jaws, "How many of Skull, study"])
    type_delivery(tab)

    var rng = random.new(seed), chosen: List<Int> = [15, 15]
    for _ in 0..8 {
      delay = Duration.from_ms(rng.below(1500))
      tab.set_network(
        match rng.below(8) {
          0 => :lost_request(1)
          1 => :lost_reply(1)
          2 => :repeat(delay)
          3..=4 => :late_reply(delay)
          else => :late_request(delay)
        },
        optional: true,
      )

      (at, is_more) = (rng.below(2), rng.below(3) > 0)
      tab.press_in(boxes[at], if is_more { "down" } else { "up" })
      chosen[at] += if is_more { 1 } else { -1 }
      wait(Duration.from_ms(rng.below(400)))
      expect boxes.map(box => tab.value(box)) == chosen.map(it => "{it}")
    }

    // She orders as soon as the page lets her.
    while tab.is_disabled("Place order") {
      wait(200ms)
      expect boxes.map(box => tab.value(box)) == chosen.map(it => "{it}")
    }

    tab.click("Place order")
    wait(15s)
    expect ordered(ann) == chosen
  })
}
