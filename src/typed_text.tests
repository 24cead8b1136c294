// Nothing that anyone types may change how the app's own words and numbers read.
import calls
import random
import test_tabs { BrowserTab, css }
import server/scenarios { anonymous, checkpoint, wait }
import ../share/bone { Bone }
import ../share/mold_limits { Limits }
import ../share/ordering { Checkout, Sending }
import ../share/text_direction { isolate }
import ./account { joined, mailed_code, signed_in }
import ./catalog
import ./helpers {
  add_bone, buy, cancel, edit_bone, fill, next_on, open_shop, placing, pour, send_parcel,
}
import ./main { play }
import ./molds
import ./people
import ./pours
import ./reset
import ./samples { delivery, sample_bone }

const hebrew = "מוזיאון הטבע"

// A browser lays out what's between these two by itself, in the direction of its first letter.
fn isolated(text: Str) -> Text { "\u{2068}{text}\u{2069}" }

test "an order's number reads the same after any name, on the bench and the packing slip"
    with scenarios, test_tabs {
  play(() => {
    shop = open_shop(:full)
    _ = buy(joined("ann"), shop.jaw, :display, 1)
    _ = buy(joined("bo"), shop.claw, :display, 1, checkout: Checkout {
      ..delivery(),
      institution: hebrew,
    })

    _ = buy(joined("cy"), shop.skull, :study, 1, checkout: Checkout {
      ..delivery(),
      institution: "Museum \u{202e}",
    })

    (number, bone_id, bone, quality, name) = each(
      (1002, shop.claw, "Claw", "display", isolated(hebrew)),
      (1003, shop.skull, "Skull", "study", Text("Museum")),
    )
    tag: Text = "{name} ({number})"

    tab = shop.admin.open_tab("/bench")
    expect tab.texts(css(".job .tag a")).has(tag)
    tab.visit("/bench/bones/{bone_id}")
    expect tab.texts(css(".queue a")) == [tag]
    tab.click("Record a pour of {bone}, Mold 1")
    expect tab.is_visible("It goes to {tag}, for {quality}.")

    for id in [shop.jaw, shop.claw, shop.skull] { pour(shop.admin, id, [:good]) }
    tab.visit("/bench")
    expect tab.texts(css(".parcels li a")).has(tag)
    tab.visit("/orders/{number}")
    tab.click("Send 1 cast")
    expect tab.texts(css("dialog h2, dialog .address"))
      == ["Packing slip for order {number}", "{name} 1 Cave Road"]
  })
}

// ## Every field, on every screen

// Those that Unicode's bidirectional algorithm doesn't just lay out from left to right.
const right_to_left =
  "\u{5d0}\u{628}\u{78b}\u{7ca}\u{8a0}\u{fb2a}\u{fefb}\u{10900}\u{1e900}\u{663}\u{200f}\u{61c}"

const controls = "\u{202a}\u{202b}\u{202c}\u{202d}\u{202e}\u{2066}\u{2067}\u{2068}\u{2069}"
const paragraph_ends = "\n\r\u{1c}\u{1d}\u{1e}\u{85}\u{2029}"

fn odd_text(seed: u32) -> Text {
  var rng = random.new(seed), text = "A"
  for _ in 0..8 {
    kind =
      [right_to_left, right_to_left, controls, controls, paragraph_ends, "a1 (.\t"][rng.below(6)]
    var choices = List<Char>()
    for char in kind.chars { choices.push(char) }
    text.push_char(choices[rng.below(choices.size)])
  }

  text + " z"
}

// The text as far as the first character that could move what's around it, or none if none could.
// Right-to-left letters are only safe inside an isolate, which has to close within its paragraph.
fn first_leak(text: Str) -> Text? {
  var is_isolated = false, so_far = ""
  for char in text.chars {
    so_far.push_char(char)
    if char == (if is_isolated { '\u{2069}' } else { '\u{2068}' }) {
      is_isolated = not is_isolated
    } else if controls.contains("{char}")
        or (if is_isolated { paragraph_ends } else { right_to_left }).contains("{char}") {
      return so_far
    }
  }

  if is_isolated { so_far } else { none }
}

fn expect_no_leak(tab: BrowserTab) {
  for text in tab.texts(css("body")) + [tab.title()] { expect first_leak(text) == none }
}

test "isolated text can't move what's around it, and loses only its controls" (seed: u32) {
  odd = odd_text(seed)
  expect first_leak(isolate(odd)) == none
  expect without_controls(isolate(odd)) == without_controls(odd)
}

fn without_controls(text: Str) -> Text {
  var rest = Text(text)
  for control in controls.chars { rest = rest.replace("{control}", "") }
  rest
}

expect isolate("St Mary’s 🦴\n1 Cave Road") == "St Mary’s 🦴\n1 Cave Road"
expect isolate("{hebrew} 5\nIsrael") == "{isolated("{hebrew} 5")}\nIsrael"

test "odd text in every field moves nothing else on any screen, or in a refusal or a mail"
    with scenarios, test_tabs {
  set_time_limit(5m)
  play(() => {
    (odd, admin, since) = (odd_text(u32(each(0..8))), signed_in("admin"), checkpoint())
    admin.send(Server.people.invite(odd, "pat@example.com", :preparator))
    anonymous().send(Server.reset.set_password(mailed_code("pat", since), "a-password"))
    admin.send(Server.people.invite(odd, "\u{5d0}@example.com", :customer))
    pat = signed_in("pat")
    bone = Bone { ..sample_bone(odd), species: odd, description: odd }
    id = pat.send(Server.catalog.add(bone))
    pat.send(Server.molds.add(id, Limits { expected: 6, sharp: 0 }))

    // Order 1001 has had a parcel and a canceled item, 1002 is held up, and 1003 is canceled.
    for sending in [Sending.as_made, :together, :as_made] {
      fill(pat, [(id, :display, 3), (id, :study, 1)])
      _ = pat.send(placing(pat, checkout: Checkout {
        institution: odd,
        address: odd,
        note: odd,
        sending,
      }))
    }

    pat.send(Server.pours.record(next_on(pat, id), :good, odd))
    send_parcel(admin, 1001, note: odd)
    cancel(admin, 1003, reason: odd)
    cancel(admin, 1001, item: 1, reason: odd)
    pour(pat, id, [:good])
    fill(pat, [(id, :display, 1)])
    _ = buy(admin, add_bone(admin, "Skull"), :display, 1)

    tab = pat.open_tab("/")
    for path in [
      "/", "/bones/{id}", "/basket", "/orders", "/orders/1001", "/orders/1002", "/orders/1003",
      "/bench", "/bench/bones/{id}", "/bench/bones/{id}/edit", "/all-orders", "/people", "/account",
    ] {
      tab.visit(path)
      expect_no_leak(tab)
    }

    for (path, button) in [
      ("/bench", css(".job button")),
      ("/orders/1001", "Send 1 cast"),
      ("/orders/1002", css(".item:first-child button", text: "Cancel item")),
      ("/all-orders", "Filter by Bone"),
    ] {
      tab.visit(path)
      tab.click(button)
      expect_no_leak(tab)
    }

    as_shown = placing(pat)
    edit_bone(pat, id, it => it.is_on_sale = false)
    expect pat.send(as_shown) fails e and first_leak(e.message) == none
    expect fill(pat, [(id, :study, 1)]) fails e and first_leak(e.message) == none
    expect send_parcel(pat, 1002) fails e and first_leak(e.message) == none

    wait(1m)
    mails = since.outgoing_calls("MAIL pat@example.com")
    expect mails.size > 3 and mails.filter_map(mail => first_leak(mail.body)) == []
  })
}

test "nor does it in the question about someone else's change to a bone" with scenarios, test_tabs {
  play(() => {
    (admin, was, odd) = (signed_in("admin"), sample_bone("Skull"), "Theirs \u{202e}")
    id = add_bone(admin, was.name)
    tab = admin.open_tab("/bench/bones/{id}/edit")
    for field in ["Name", "Species", "Description"] { tab.type(field, "Mine") }
    theirs = Bone { ..was, name: odd, species: odd, description: "{odd}\n{hebrew} ".repeat(40) }
    edit_bone(admin, id, bone => bone = theirs)
    wait(5s)
    tab.click("Save")
    expect tab.count(css(".field-error", showing: "” while you were editing.")) == 3
    expect_no_leak(tab)
  })
}
