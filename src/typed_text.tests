// Nothing that anyone types may change how the app's own words and numbers read.
import test_tabs { css }
import server/scenarios
import ../share/ordering { Checkout }
import ./account { joined }
import ./basket { open_full_shop }
import ./main { play }
import ./orders { buy, delivery }
import ./pours { pour }

const hebrew = "מוזיאון הטבע"

// A browser lays out what's between these two by itself, in the direction of its first letter.
fn isolated(text: Str) -> Text { "\u{2068}{text}\u{2069}" }

test "an order's number reads the same after any name, on the bench and the packing slip"
    with scenarios, test_tabs {
  play(() => {
    shop = open_full_shop()
    _ = buy(joined("ann"), shop.jaw, :display, 1)
    _ = buy(joined("bo"), shop.claw, :display, 1, checkout: Checkout {
      ..delivery(),
      institution: hebrew,
    })

    _ = buy(joined("cy"), shop.skull, :study, 1, checkout: Checkout {
      ..delivery(),
      institution: "Museum \u{202e}",
    })

    (number, bone_id, bone, quality, name) = each(
      (1002, shop.claw, "Claw", "display", isolated(hebrew)),
      (1003, shop.skull, "Skull", "study", Text("Museum")),
    )
    tag: Text = "{name} ({number})"

    tab = shop.admin.open_tab("/bench")
    expect tab.texts(css(".job .tag a")).has(tag)
    tab.visit("/bench/bones/{bone_id}")
    expect tab.texts(css(".queue a")) == [tag]
    tab.click("Record a pour of {bone}, Mold 1")
    expect tab.is_visible("It goes to {tag}, for {quality}.")

    for id in [shop.jaw, shop.claw, shop.skull] { pour(shop.admin, id, [:good]) }
    tab.visit("/bench")
    expect tab.texts(css(".parcels li a")).has(tag)
    tab.visit("/orders/{number}")
    tab.click("Send 1 cast")
    expect tab.texts(css("dialog h2, dialog .address"))
      == ["Packing slip for order {number}", "{name} 1 Cave Road"]
  })
}
