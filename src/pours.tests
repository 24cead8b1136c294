import tasks
import test_tabs { BrowserTab, css }
import server/scenarios { kill, start, wait }
import ./account { joined, signed_in }
import ./helpers { add_skull, available, buy, casts_of, cells, next_on, pour }
import ./main { play }
import ./people { invited }

test "a failed pour uses a cast and pushes the last order off, which lasts through a restart"
    with scenarios {
  play(() => {
    (admin, ann, bo) = (signed_in("admin"), joined("ann"), joined("bo"))
    skull = add_skull(admin, 3, 0)
    (first, last) = (buy(ann, skull, :display, 2), buy(bo, skull, :display, 1))
    pour(admin, skull, [:good, :failed])
    kill()
    start([])
    expect casts_of(ann, first) == [:made(0, 1), :booked(0, 3, 0)]
    expect casts_of(bo, last) == [:waiting(0)]
  })
}

test "two preparators who record the same pour use up one cast" with scenarios {
  play(() => {
    simulate(only: [], () => {
      preparators = [signed_in("admin"), invited("pat", :preparator).0]
      skull = add_skull(preparators[0], 5, 2)
      call = Server.pours.record(next_on(preparators[0], skull), :failed, "")
      replies = tasks.map_index(2, i => preparators[i].post_call(call))
      expect replies.count(reply => reply.contains("has changed")) == 1
      expect available(skull) == [1, 4]
    })
  })
}

test "a pour isn't recorded for one order when a study order has since gone first" with scenarios {
  play(() => {
    (admin, ann) = (signed_in("admin"), joined("ann"))
    skull = add_skull(admin, 5, 2)
    _ = buy(ann, skull, :display, 1)
    seen = next_on(admin, skull)
    _ = buy(ann, skull, :study, 1)
    expect admin.send(Server.pours.record(seen, :good, "")) fails e
      and e.code == "changed_elsewhere"
  })
}

test "a customer can't record a pour, and nobody can from a mold that's spent or unlisted"
    with scenarios {
  play(() => {
    admin = signed_in("admin")
    skull = add_skull(admin, 1, 1)
    seen = next_on(admin, skull)
    expect joined("ann").send(Server.pours.record(seen, :failed, "")) fails e
      and e.kind is :forbidden

    pour(admin, skull, [:good])
    beyond = Seen.of(NextPour { bone_id: skull, mold: each(0, 7), number: 2, tag: none })
    expect admin.send(Server.pours.record(beyond, :good, "")) fails e
      and e.message.contains("no casts left")
  })
}

// ## Through the page

fn record_by_form(tab: BrowserTab, outcome: Str, note: Str = "") {
  tab.click(outcome)
  tab.type("Note (optional)", note)
  tab.click("Record")
}

test "the bench shows the sequence, and what a failure will do before it's recorded"
    with scenarios, test_tabs {
  play(() => {
    (admin, ann) = (signed_in("admin"), joined("ann"))
    skull = add_skull(admin, 6, 3, saves_sharp: true)
    _ = buy(ann, skull, :display, 4)
    _ = buy(ann, skull, :study, 2)
    tab = admin.open_tab("/bench/bones/{skull}")
    expect tab.texts(css(".queue .casts")) == ["Casts 1–2", "Cast 3", "Casts 4–6"]
    expect tab.texts(css(".queue a")) == ["Naracoorte High (1002)", "Naracoorte High (1001)"]
    expect tab.texts(css(".waiting .number")) == ["1 cast"]

    tab.click("Record a pour of Skull, Mold 1")
    expect tab.is_visible("It uses up a cast, but nobody loses their place.")
    expect tab.is_visible("It goes to Naracoorte High (1002), for study.")
    record_by_form(tab, "Failed", note: "Bubbles")
    tab.click("Record a pour of Skull, Mold 1")
    expect tab.is_visible(
      "It uses up a cast, and pushes one for Naracoorte High (1002) off this mold."
    )
    record_by_form(tab, "Failed")
    tab.click("Record a pour of Skull, Mold 1")
    record_by_form(tab, "Good")

    expect cells(tab, "use-failed") == "1 2" and cells(tab, "use-good") == "3"
    expect cells(tab, "use-display") == "4 5 6" and tab.is_visible("3 casts left, none sharp")
    expect tab.texts(css(".waiting a")) == ["Naracoorte High (1002)", "Naracoorte High (1001)"]
    expect tab.texts(css("td .status")) == ["Good", "Failed", "Failed"]
      and tab.is_visible("Bubbles")
    expect tab.count(css("td", text: "Admin")) == 3
  })
}

test "a pour is recorded once on any network, and an unclaimed cast goes in the drawer"
    with scenarios, test_tabs {
  play(() => {
    admin = signed_in("admin")
    tab = admin.open_tab("/bench/bones/{add_skull(admin, 6, 3)}")
    tab.click("Record a pour of Skull, Mold 1")
    tab.set_network(each(:lost_request(1), :lost_reply(1), :repeat(5s)))
    record_by_form(tab, "Good")
    wait(45s)
    expect cells(tab, "use-good") == "1" and tab.texts(css(".drawer li div")) == ["Mold 1, cast 1"]
    expect tab.texts(css(".drawer .badge")) == ["Sharp"]
  })
}

test "a dialog that's open when someone else records the pour doesn't record another"
    with scenarios, test_tabs {
  play(() => {
    admin = signed_in("admin")
    skull = add_skull(admin, 6, 3)
    tab = admin.open_tab("/bench/bones/{skull}")
    tab.click("Record a pour of Skull, Mold 1")
    pour(invited("pat", :preparator).0, skull, [:good])
    wait(15s)
    record_by_form(tab, "Good")
    expect tab.has_text(css("body"), "has changed") and cells(tab, "use-good") == "1"
  })
}

test "the preparator is warned before a sharp cast goes to display, and sees the mold wear out"
    with scenarios, test_tabs {
  play(() => {
    admin = signed_in("admin")
    skull = add_skull(admin, 2, 1)
    _ = buy(joined("ann"), skull, :display, 2)
    tab = admin.open_tab("/bench/bones/{skull}")
    for is_sharp in [true, false] {
      tab.click("Record a pour of Skull, Mold 1")
      expect tab.is_visible("This spends a sharp cast on a display order.") == is_sharp
      record_by_form(tab, "Good")
    }

    expect tab.is_visible("Mold 1, cast 2 is recorded as good.")
    expect tab.texts(css(".life")) == ["Worn out"] and not tab.is_visible("Record pour")
  })
}
