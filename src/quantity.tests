// A basket's quantity box, on a link that's slow or down.
import test_tabs { BrowserTab, css, role }
import server/scenarios { TestClient, wait }
import ./account { joined }
import ./basket { fill, open_full_shop }
import ./checkout { place_by_form }
import ./main { play }
import ./tracking

const jaws = "How many of Jaw, display"

fn saved(customer: TestClient) -> List<Int> {
  customer.send(Server.basket.mine()).items.map(it => Int(it.quantity))
}

fn ordered(customer: TestClient) -> List<Int> {
  customer.send(Server.tracking.one(1001)).summary.items.map(it => it.quantity)
}

test "on a slow link, every key press in the quantity counts" with scenarios, test_tabs {
  play(() => {
    (shop, ann) = (open_full_shop(), joined("ann"))
    fill(ann, [(shop.jaw, :display, 2)])
    tab = ann.open_tab("/basket")
    for quantity in 3..=8 {
      tab.set_network(:late_request(300ms), optional: true)
      tab.press_in(jaws, "down")
      expect tab.value(jaws) == "{quantity}"
      wait(150ms)
      expect tab.value(jaws) == "{quantity}"
    }

    wait(5s)
    expect tab.value(jaws) == "8" and saved(ann) == [8]
    place_by_form(tab)
    wait(5s)
    expect ordered(ann) == [8]
  })
}
