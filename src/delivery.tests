// The basket's delivery form, which stays as its customer left it until they order.
import test_tabs { BrowserTab, css, role }
import server/scenarios { TestClient }
import ../share/ordering { Sending }
import ./account { joined, sign_in_by_form }
import ./basket { fill, open_full_shop }
import ./main { play }
import ./orders { buy }
import ./tracking

const fields = ["School or museum", "Delivery address", "What it's for (optional)"]

data Details { texts: List<Text> = ["", "", ""], sending: Sending = :as_made }

fn shown(tab: BrowserTab) -> Details {
  Details {
    texts: fields.map(field => tab.value(field)),
    sending: Sending.all.first_where(it => tab.is_checked(it.label)) else panic("one is chosen"),
  }
}

fn placed(customer: TestClient, number: Int) -> Details {
  order = customer.send(Server.tracking.one(number))
  Details { texts: [order.summary.institution, order.address, order.note], sending: order.sending }
}

fn add_from_catalog(tab: BrowserTab, bone: Str) {
  tab.click(bone)
  tab.click("Add to basket")
}

fn add_more(tab: BrowserTab, bone: Str) {
  tab.click("Add more bones")
  add_from_catalog(tab, bone)
}

test "a returning customer's form outlasts \"Add more bones\", and starts afresh after the order"
    with scenarios, test_tabs {
  play(() => {
    (shop, ann) = (open_full_shop(), joined("ann"))
    _ = buy(ann, shop.claw, :display, 1)
    tab = ann.open_tab("/")
    add_from_catalog(tab, "Jaw")
    tab.type("Delivery address", "9 New Street")
    tab.type("What it's for (optional)", "Year 9")
    tab.click("Send together")
    add_more(tab, "Skull")
    hers = Details { texts: ["Naracoorte High", "9 New Street", "Year 9"], sending: :together }
    expect shown(tab) == hers and tab.texts(css("#notices")).all(it => it.is_empty())

    tab.click("Place order")
    expect placed(ann, 1002) == hers
    tab.click("Catalog")
    add_from_catalog(tab, "Jaw")
    expect shown(tab) == Details { texts: ["Naracoorte High", "9 New Street", ""] }
  })
}

test "a new customer's choice of sending is kept, and the next person sees nothing of their form"
    with scenarios, test_tabs {
  play(() => {
    (_, bo, _) = (open_full_shop(), joined("bo"), joined("cy"))
    tab = bo.open_tab("/")
    add_from_catalog(tab, "Jaw")
    tab.click("Send together")
    add_more(tab, "Skull")
    expect shown(tab) == Details { sending: :together }

    tab.type("Delivery address", "4 Bo Lane")
    tab.click("Sign out")
    tab.click("Sign in")
    sign_in_by_form(tab, "cy", "a-password")
    add_from_catalog(tab, "Jaw")
    expect shown(tab) == Details {} and not tab.screen().contains("Bo Lane")
  })
}
