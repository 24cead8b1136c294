// The basket's delivery form, which stays as its customer left it until they order.
import random
import test_tabs { BrowserTab, css }
import server/scenarios { TestClient, wait }
import ../share/ordering { Checkout, Sending }
import ./account { joined, sign_in_by_form, signed_in }
import ./helpers { add_by_form, add_skull, buy, open_shop, place_by_form, placing }
import ./main { play }
import ./tracking { Delivery }

const fields = ["School or museum", "Delivery address", "What it's for (optional)"]

data Details { texts: List<Text> = ["", "", ""], sending: Sending = :as_made }

fn shown(tab: BrowserTab) -> Details {
  Details {
    texts: fields.map(field => tab.value(field)),
    sending: Sending.all.first_where(it => tab.is_checked(it.label)) else panic("one is chosen"),
  }
}

fn placed(customer: TestClient, number: Int) -> Details {
  order = customer.send(Server.tracking.one(number))
  Details { texts: [order.summary.institution, order.address, order.note], sending: order.sending }
}

fn add_more(tab: BrowserTab, bone: Str) {
  tab.click("Add more bones")
  add_by_form(tab, bone, :display, 1)
}

test "a customer is offered the address of their own newest order" with scenarios {
  play(() => {
    (skull, ann, bo) = (add_skull(signed_in("admin"), 5, 2), joined("ann"), joined("bo"))
    expect ann.send(Server.tracking.last_delivery()) == Delivery {}
    for (customer, address) in [(ann, "1 Old Road"), (ann, "2 New Road"), (bo, "3 Far Road")] {
      _ = buy(customer, skull, :display, 1, checkout: Checkout { institution: "Flinders", address })
    }

    expect ann.send(Server.tracking.last_delivery()).address == "2 New Road"
  })
}

test "a second order starts with the last address, and is placed once on any network"
    with scenarios, test_tabs {
  play(() => {
    (skull, ann) = (add_skull(signed_in("admin"), 8, 3), joined("ann"))
    _ = buy(ann, skull, :study, 1)
    tab = ann.open_tab("/bones/{skull}")
    tab.click("Add to basket")
    expect tab.value("Delivery address") == "1 Cave Road" and tab.is_visible("Total $95.50")
    tab.set_network(each(:lost_request(1), :lost_reply(1), :repeat(5s)))
    tab.click("Place order")
    wait(45s)
    expect tab.address() == "/orders/1002" and ann.send(Server.tracking.mine()).size == 2
  })
}

test "a second basket starts afresh, apart from the address" with scenarios, test_tabs {
  play(() => {
    _ = open_shop(:low)
    tab = joined("ann").open_tab("/")
    add_by_form(tab, "Jaw", :study, 2)
    tab.type("What it's for (optional)", "Year 9")
    tab.click("Send together")
    place_by_form(tab)
    expect tab.is_visible("Year 9")

    tab.click("Catalog")
    tab.click("Jaw")
    expect tab.value("How many") == "1" and tab.is_checked("Display")
    tab.click("Add to basket")
    expect tab.value("Delivery address") == "1 Cave Road"
      and tab.value("What it's for (optional)") == ""
    expect tab.is_checked("Send as they're made") and not tab.screen().contains("Year 9")
  })
}

test "a returning customer's form outlasts \"Add more bones\", and starts afresh after the order"
    with scenarios, test_tabs {
  play(() => {
    (shop, ann) = (open_shop(:full), joined("ann"))
    _ = buy(ann, shop.claw, :display, 1)
    tab = ann.open_tab("/")
    add_by_form(tab, "Jaw", :display, 1)
    tab.type("Delivery address", "9 New Street")
    tab.type("What it's for (optional)", "Year 9")
    tab.click("Send together")
    add_more(tab, "Skull")
    hers = Details { texts: ["Naracoorte High", "9 New Street", "Year 9"], sending: :together }
    expect shown(tab) == hers and tab.texts(css("#notices")).all(it => it.is_empty())

    tab.click("Place order")
    expect placed(ann, 1002) == hers
    add_by_form(tab, "Jaw", :display, 1)
    expect shown(tab) == Details { texts: ["Naracoorte High", "9 New Street", ""] }
  })
}

test "\"Discard\" starts the form afresh, and leaves the basket alone" with scenarios, test_tabs {
  play(() => {
    (shop, ann) = (open_shop(:full), joined("ann"))
    _ = buy(ann, shop.claw, :display, 1)
    tab = ann.open_tab("/")
    add_by_form(tab, "Jaw", :display, 1)
    tab.type("Delivery address", "9 New Street")
    tab.click("Send together")
    tab.click("Catalog")
    tab.click("Basket")
    tab.click("Discard")
    expect shown(tab)
      == Details { texts: ["Naracoorte High", "1 Cave Road", ""], sending: :as_made }
    expect tab.texts(css(".basket a")) == ["Jaw, display"]
  })
}

test "a new customer's choice of sending is kept, and the next person sees nothing of their form"
    with scenarios, test_tabs {
  play(() => {
    (_, bo, _) = (open_shop(:full), joined("bo"), joined("cy"))
    tab = bo.open_tab("/")
    add_by_form(tab, "Jaw", :display, 1)
    tab.click("Send together")
    add_more(tab, "Skull")
    expect shown(tab) == Details { sending: :together }

    tab.type("Delivery address", "4 Bo Lane")
    tab.click("Sign out")
    tab.click("Sign in")
    sign_in_by_form(tab, "cy", "a-password")
    add_by_form(tab, "Jaw", :display, 1)
    expect shown(tab) == Details {} and not tab.screen().contains("Bo Lane")

    // It has gone from the device, so not even Bo gets it back.
    tab.click("Sign out")
    tab.click("Sign in")
    sign_in_by_form(tab, "bo", "a-password")
    tab.click("Basket")
    expect shown(tab) == Details {}
  })
}

test "an order that's refused leaves the form as it was, even after another trip"
    with scenarios, test_tabs {
  play(() => {
    (shop, ann) = (open_shop(:full), joined("ann"))
    _ = buy(ann, shop.claw, :display, 1)
    tab = ann.open_tab("/")
    add_by_form(tab, "Jaw", :display, 1)
    tab.click("Send together")
    _ = buy(joined("bo"), shop.jaw, :display, 8)
    wait(15s)
    tab.click("Place order")
    expect tab.has_text(css("form"), "Nothing was ordered.")
    add_more(tab, "Skull")
    expect shown(tab)
      == Details { texts: ["Naracoorte High", "1 Cave Road", ""], sending: :together }
  })
}

// Each of these leaves the form, and comes back to a basket that has a jaw in it.
type Trip = more_bones | link | back | reload | reload_elsewhere | empty_basket

fn take_trip(tab: BrowserTab, trip: Trip) {
  match trip {
    :more_bones => add_more(tab, "Jaw")
    :link => {
      tab.click("My orders")
      tab.click("Basket")
    }
    :back => {
      tab.click("Your account")
      tab.back()
    }
    :reload => tab.reload()
    :reload_elsewhere => {
      tab.click("Catalog")
      tab.reload()
      tab.click("Basket")
    }
    :empty_basket => {
      tab.click("Remove Jaw, display")
      expect tab.is_visible("Your basket is empty.") and not tab.is_visible("Place order")
      add_more(tab, "Jaw")
    }
  }
}

type Ordering = plainly | with_lost_reply | then_reloading | on_another_device

// Orders the basket, and returns what the next form should start with.
fn order(customer: TestClient, tab: BrowserTab, chosen: Details, how: Ordering) -> Details {
  number = 1001 + customer.send(Server.tracking.mine()).size
  if how is :on_another_device {
    tab.click("Catalog")
    _ = customer.send(placing(customer))
    return Details { texts: ["Naracoorte High", "1 Cave Road", ""] }
  }

  if how is not :plainly { tab.set_network(:lost_reply(1)) }
  tab.click("Place order")
  if how is :then_reloading { tab.reload() }
  wait(15s)
  expect placed(customer, number) == chosen
  Details { texts: chosen.texts[..2] + [""] }
}

test "wherever a customer goes, the form and then the order have what they last chose" (seed: u32)
    with scenarios, test_tabs {
  set_time_limit(5m)
  play(() => {
    (shop, ann) = (open_shop(:full), joined("ann"))
    var rng = random.new(seed), chosen = Details {}
    if rng.below(2) == 0 {
      _ = buy(ann, shop.claw, :display, 1)
      chosen.texts = ["Naracoorte High", "1 Cave Road", ""]
    }

    tab = ann.open_tab("/")
    add_by_form(tab, "Jaw", :display, 1)
    for step in 0..16 {
      match rng.below(8) {
        0..=1 => {
          at = rng.below(fields.size)
          chosen.texts[at] = if rng.below(5) == 0 { "" } else { "Text {step}" }
          tab.type(fields[at], chosen.texts[at])
        }
        2 => {
          chosen.sending = Sending.all[rng.below(2)]
          tab.click(chosen.sending.label)
        }
        3 if not chosen.texts[..2].has("") => {
          chosen = order(ann, tab, chosen, Ordering.all[rng.below(Ordering.all.size)])
          add_by_form(tab, "Jaw", :display, 1)
        }
        else => take_trip(tab, Trip.all[rng.below(Trip.all.size)])
      }

      expect shown(tab) == chosen
      expect not tab.screen().contains("You had typed")
    }
  })
}
