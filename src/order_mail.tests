import random
import server/scenarios { Checkpoint, PeerResponse, kill, set_peer, start, wait }
import ../share/mold_limits { Limits }
import ./account { joined, signed_in }
import ./helpers {
  add_skull, buy, cancel, casts_of, last_mail_to, mark, numbers, once_mail_has_gone, open_shop,
  pour, send_parcel,
}
import ./main { play }
import ./molds

test "a customer is emailed when their cast is pushed off, has a place again or is sent"
    with scenarios {
  play(() => {
    (admin, ann, bo) = (signed_in("admin"), joined("ann"), joined("bo"))
    skull = add_skull(admin, 2, 0)
    _ = buy(ann, skull, :display, 1)
    _ = buy(bo, skull, :display, 1)
    since = once_mail_has_gone()

    pour(admin, skull, [:failed, :good])
    expect last_mail_to("bo", since) is some(text)
      and text.starts_with(
        "A pour failed, so 1 cast must wait for a new mold.\n1 × Skull, display\n"
      )
      and text.contains("https://app.example/orders/1002")

    admin.send(Server.molds.add(skull, Limits { expected: 5, sharp: 1 }))
    expect last_mail_to("bo", since) is some(text) and text.starts_with("Found a place")
    expect last_mail_to("ann", since) is none

    send_parcel(admin, 1001, note: "Post 7QX")
    expect last_mail_to("ann", since) is some(text)
      and text.starts_with("1 cast sent. Post 7QX\n1 × Skull, display\n")
  })
}

test "a customer is emailed when a cast is written off or staff cancel, but not when they cancel"
    with scenarios {
  play(() => {
    (admin, ann, bo) = (signed_in("admin"), joined("ann"), joined("bo"))
    skull = add_skull(admin, 5, 0)
    (anns, bos) = (buy(ann, skull, :display, 1), buy(bo, skull, :display, 1))
    since = once_mail_has_gone()

    pour(admin, skull, [:good])
    admin.send(Server.molds.write_off(skull, 0, 1))
    expect last_mail_to("ann", since) is some(text)
      and text.starts_with("1 cast had to be written off")

    cancel(admin, anns, reason: "Unpaid.")
    expect last_mail_to("ann", since) is some(text)
      and text.starts_with("Canceled by the fossil site. Unpaid.\n1 × Skull, display\n")

    cancel(bo, bos)
    expect last_mail_to("bo", since) is none
  })
}

test "no mail says that a written-off cast waits, or that it's then filled from the drawer"
    with scenarios {
  play(() => {
    (shop, ann, bo) = (open_shop(:full), joined("ann"), joined("bo"))
    anns = buy(ann, shop.claw, :display, 1)
    mark(shop.admin, anns)
    pour(shop.admin, shop.claw, [:good])
    (bos, since) = (buy(bo, shop.claw, :display, 3), once_mail_has_gone())

    // Urgent as it is, her order doesn't push his off.
    shop.admin.send(Server.molds.write_off(shop.claw, 0, 1))
    expect casts_of(ann, anns) == [:waiting(0)] and numbers(bo, bos) == [[2, 3, 4]]
    expect last_mail_to("ann", since) is some(text)
      and text.starts_with("1 cast had to be written off, and will be replaced.\n")
      and not text.contains("wait")

    later = once_mail_has_gone()
    pour(shop.admin, shop.claw, [:good])
    cancel(bo, bos)
    expect casts_of(ann, anns) == [:made(0, 2)] and last_mail_to("ann", later) is none
  })
}

test "a customer who has a place again isn't then told to wait, after the mail relay was down"
    with scenarios {
  play(() => {
    (admin, ann) = (signed_in("admin"), joined("ann"))
    skull = add_skull(admin, 1, 0)
    _ = buy(ann, skull, :display, 1)
    since = once_mail_has_gone()

    set_peer("smtp", :down)
    pour(admin, skull, [:failed])
    wait(3m)
    admin.send(Server.molds.add(skull, Limits { expected: 5, sharp: 0 }))
    set_peer("smtp", :ok)
    wait(1h)
    expect last_mail_to("ann", since) is some(text) and text.starts_with("Found a place")
  })
}

test "newer news waits for a mail that the relay is slow to take" with scenarios {
  play(() => {
    (admin, ann) = (signed_in("admin"), joined("ann"))
    skull = add_skull(admin, 1, 0)
    _ = buy(ann, skull, :display, 1)
    since = once_mail_has_gone()

    set_peer("smtp", :slow(10s))
    pour(admin, skull, [:failed])
    wait(2s)
    admin.send(Server.molds.add(skull, Limits { expected: 5, sharp: 0 }))
    wait(1m)
    expect since.outgoing_calls("MAIL") is [first, second]
      and second.at - first.at >= 10_000
      and second.body.starts_with(
        "Found a place on a mold for 1 cast.\n1 × Skull, display\nBefore that: A pour failed"
      )
  })
}

test "all of an order's news arrives, and none after newer news, however the relay behaves" (
  seed: u32,
) with scenarios {
  set_time_limit(2m)
  play(() => {
    (admin, ann) = (signed_in("admin"), joined("ann"))
    skulls = [add_skull(admin, 20, 0), add_skull(admin, 20, 0)]
    for skull in skulls { _ = buy(ann, skull, :display, 20) }
    since = once_mail_has_gone()

    // Each parcel's note is its number, so that the mails can be told apart.
    var rng = random.new(seed), parcels = [0, 0]
    for _ in 0..12 {
      relay: [PeerResponse] = [:ok, :down, :down, :slow(10s)]
      set_peer("smtp", relay[rng.below(4)], optional: true)
      if rng.below(6) == 0 {
        kill()
        start([])
      }

      at = rng.below(2)
      parcels[at] += 1
      pour(admin, skulls[at], [:good])
      send_parcel(admin, 1001 + at, note: "{parcels[at]}")
      wait([0s, 2s, 30s, 5m][rng.below(4)])
    }

    set_peer("smtp", :ok, optional: true)
    wait(1h)
    for at, count in parcels {
      // A mail may repeat what has been told, but it skips nothing and begins with the newest so
      // far.
      var newest = 0
      for mail in parcels_told_of(1001 + at, since) {
        expect newest <= mail[0] <= newest + mail.size
        expect mail == List.filled_by(mail.size, i => mail[0] - i)
        newest = mail[0]
      }

      expect newest == count
    }
  })
}

// The parcels' numbers in each mail about the order, as those arrived.
fn parcels_told_of(order: Int, since: Checkpoint) -> List<List<Int>> {
  since.outgoing_calls("MAIL")
    .filter(mail => mail.header("subject") == "News of your order {order}")
    .map(mail => mail.body.lines().filter_map(line => line.cut_text("1 cast sent. ").1?.to_int()))
}
