import test_tabs { BrowserTab, css, open_tab }
import server/scenarios { TestClient, wait }
import ./account { joined, signed_in }
import ./helpers {
  add_bone, add_skull, available, buy, casts_of, cells, drawer, last_mail_to, numbers,
  once_mail_has_gone, open_shop, pour,
}
import ./main { play }

test "a preparator lists a mold, and the catalog counts its casts" with scenarios, test_tabs {
  play(() => {
    admin = signed_in("admin")
    tab = admin.open_tab("/bench/bones/{add_bone(admin, "Skull")}")
    catalog = open_tab("/", browser: "visitor")
    expect catalog.texts(css(".offer .stock")) == ["Waiting list", "Waiting list"]

    tab.click("New mold")
    tab.type("Expected casts", "7")
    tab.type("Sharp casts", "8")
    tab.click("List the mold")
    expect tab.is_visible("A mold can't have more sharp casts than casts.")
    tab.type("Sharp casts", "2")
    tab.click("List the mold")
    expect tab.is_visible("7 casts left, 2 sharp")
    expect cells(tab, "use-saved") == "1 2" and cells(tab, "use-free") == "3 4 5 6 7"
    expect cells(tab, "sharp") == "1 2"

    catalog.reload()
    expect catalog.texts(css(".offer .stock")) == ["2 available", "5 available"]
  })
}

test "only staff can list a mold, and only for a bone that exists" with scenarios {
  play(() => {
    (admin, limits) = (signed_in("admin"), Limits { expected: 5, sharp: 1 })
    skull = add_bone(admin, "Skull")
    expect joined("ann").send(Server.molds.add(skull, limits)) fails e and e.kind is :forbidden
    expect admin.send(Server.molds.add("no-bone", limits)) fails e and e.kind is :not_found
  })
}

test "a preparator sees how many casts a revision pushes off before saving it"
    with scenarios, test_tabs {
  play(() => {
    (admin, ann) = (signed_in("admin"), joined("ann"))
    skull = add_skull(admin, 6, 3)
    (study, _) = (buy(ann, skull, :study, 3), buy(ann, skull, :display, 2))
    tab = admin.open_tab("/bench/bones/{skull}")
    tab.click("Revise Mold 1")
    tab.type("Sharp casts", "1")
    expect tab.has_text(css("dialog"), "This pushes 2 casts off the mold")
    tab.click("Save")
    expect casts_of(ann, study) == [:booked(0, 1, 0), :waiting(0), :waiting(1)]

    tab.click("Revise Mold 1")
    tab.click("Retired, because it's torn or perished")
    expect tab.has_text(css("dialog"), "This pushes 3 casts off the mold")
    tab.click("Save")
    expect tab.texts(css(".life")) == ["Retired"] and cells(tab, "use-lost") == "1 2 3 4 5 6"
    expect tab.texts(css(".waiting .number")) == ["3 casts", "2 casts"]
  })
}

test "a revision that's refused says why, and changes nothing" with scenarios {
  play(() => {
    (admin, ann) = (signed_in("admin"), joined("ann"))
    skull = add_skull(admin, 6, 4)
    _ = buy(ann, skull, :display, 5)
    pour(admin, skull, [:good, :good])

    was = Setup { limits: Limits { expected: 6, sharp: 4, saves_sharp: false }, is_retired: false }
    (limits, reason) = each(
      (Limits { ..was.limits, expected: 1, sharp: 1 }, "already been poured"),
      (Limits { ..was.limits, sharp: 1 }, "already come out sharp"),
      (Limits { ..was.limits, saves_sharp: true }, "already promised"),
      (Limits { ..was.limits, expected: 4 }, "more casts than you were shown"),
    )
    revising =
      Server.molds.revise(skull, 0, Effects {}, Edit.of(was, Setup { limits, is_retired: false }))
    expect admin.send(revising) fails e and e.message.contains(reason)
    expect ann.send(revising) fails e and e.kind is :forbidden
    expect available(skull) == [1, 1]
  })
}

test "a slip in the sharp limit doesn't give a researcher casts that were poured soft"
    with scenarios, test_tabs {
  play(() => {
    (admin, ann) = (signed_in("admin"), joined("ann"))
    skull = add_skull(admin, 10, 0)
    pour(admin, skull, [:good, :good])
    study = buy(ann, skull, :study, 2)
    tab = admin.open_tab("/bench/bones/{skull}")
    tab.click("Revise Mold 1")
    tab.type("Sharp casts", "9")
    tab.click("Save")
    expect casts_of(ann, study) == [:waiting(0), :waiting(1)]
    expect tab.is_visible("The sharp limit can't take in a cast that has already come out soft.")
  })
}

test "a spare that breaks is written off, once" with scenarios, test_tabs {
  play(() => {
    admin = signed_in("admin")
    skull = add_skull(admin, 6, 1)
    pour(admin, skull, [:good])
    tab = admin.open_tab("/bench/bones/{skull}")
    tab.click("Write off Mold 1, cast 1")
    tab.click("Write it off")
    expect available(skull) == [0, 5]
    expect admin.send(Server.molds.write_off(skull, 0, 1)) fails e and e.message.contains("already")
  })
}

test "bringing a mold straight back doesn't undo retiring it" with scenarios, test_tabs {
  play(() => {
    (shop, ann, bo) = (open_shop(:full), joined("ann"), joined("bo"))
    (anns, bos) = (buy(ann, shop.jaw, :display, 8), buy(bo, shop.jaw, :study, 5))
    expect numbers(bo, bos) == [[0, 0, 0, 0, 0]]

    tab = shop.admin.open_tab("/bench/bones/{shop.jaw}")
    for _ in 0..2 {
      tab.click("Revise Mold 1")
      tab.click("Retired, because it's torn or perished")
      tab.click("Save")
    }

    expect numbers(bo, bos) == [[1, 2, 3, 4, 5]]
    expect numbers(ann, anns) == [[6, 7, 8, 0, 0, 0, 0, 0]]
  })
}

test "a mold that's worn out takes pours again once its numbers are raised"
    with scenarios, test_tabs {
  play(() => {
    (shop, ann) = (open_shop(:full), joined("ann"))
    order = buy(ann, shop.claw, :display, 5)
    pour(shop.admin, shop.claw, [:good, :good, :good, :good])
    (tab, since) = (shop.admin.open_tab("/bench/bones/{shop.claw}"), once_mail_has_gone())
    expect casts_of(ann, order)[4] == :waiting(0) and not tab.is_visible("Record pour")

    tab.click("Revise Mold 1")
    tab.type("Expected casts", "5")
    tab.click("Save")
    expect casts_of(ann, order)[4] == :booked(0, 5, 0) and tab.is_visible("Record pour")
    expect last_mail_to("ann", since) is some(text)
      and text.starts_with("Found a place on a mold for 1 cast.\n")
  })
}

// ## Releasing saved casts

// Returns the admin and a bone whose mold of 8 has put its 5 saved casts in the drawer.
fn with_five_saved() -> (TestClient, Text) {
  admin = signed_in("admin")
  skull = add_skull(admin, 8, 5, saves_sharp: true)
  pour(admin, skull, [:good, :good, :good, :good, :good])
  (admin, skull)
}

fn turn_saving_off(tab: BrowserTab) {
  tab.click("Revise Mold 1")
  tab.click("Save the sharp casts for research")
}

fn warnings(tab: BrowserTab) -> List<Text> { tab.texts(css("dialog .warning")) }

fn would_leave(casts: Str) -> Text {
  "{casts} would leave the drawer for good, to fill display orders. This can't be undone."
}

test "a preparator sees how many sharp casts releasing a mold gives away, before saving it"
    with scenarios, test_tabs {
  play(() => {
    ((admin, skull), ann) = (with_five_saved(), joined("ann"))
    order = buy(ann, skull, :display, 3)
    tab = admin.open_tab("/bench/bones/{skull}")
    turn_saving_off(tab)
    expect warnings(tab) == [would_leave("3 sharp casts")]
    tab.click("Cancel")
    expect numbers(ann, order) == [[6, 7, 8]] and drawer(admin, skull) == [1, 2, 3, 4, 5]

    turn_saving_off(tab)
    tab.click("Save")
    expect casts_of(ann, order) == [:made(0, 1), :made(0, 2), :made(0, 3)]
    expect drawer(admin, skull) == [4, 5]
  })
}

test "there's no warning if no display order would take one" with scenarios, test_tabs {
  play(() => {
    (admin, skull) = with_five_saved()
    tab = admin.open_tab("/bench/bones/{skull}")
    turn_saving_off(tab)
    expect warnings(tab) == []
    tab.click("Save")
    expect drawer(admin, skull) == [1, 2, 3, 4, 5] and available(skull) == [5, 8]
  })
}

test "if more sharp casts would leave than were shown, the preparator is asked again"
    with scenarios, test_tabs {
  play(() => {
    ((admin, skull), ann, bo) = (with_five_saved(), joined("ann"), joined("bo"))
    anns = buy(ann, skull, :display, 3)
    tab = admin.open_tab("/bench/bones/{skull}")
    turn_saving_off(tab)

    // Bo orders while the save is on its way.
    tab.set_network(:late_request(1s))
    tab.click("Save")
    bos = buy(bo, skull, :display, 1)
    wait(5s)
    expect numbers(ann, anns) == [[6, 7, 8]] and casts_of(bo, bos) == [:waiting(0)]
    expect drawer(admin, skull) == [1, 2, 3, 4, 5]
    expect tab.has_text(css("dialog"), "than you were shown")
    expect warnings(tab) == [would_leave("4 sharp casts")]

    tab.click("Save")
    expect numbers(ann, anns) == [[1, 2, 3]] and casts_of(bo, bos) == [:made(0, 4)]
    expect drawer(admin, skull) == [5]
  })
}

test "a save that's pressed before the count has come gives nothing away"
    with scenarios, test_tabs {
  play(() => {
    (admin, skull) = with_five_saved()
    _ = buy(joined("ann"), skull, :display, 1)
    tab = admin.open_tab("/bench/bones/{skull}")
    tab.click("Revise Mold 1")
    tab.set_network(:late_reply(1s), only: "effects_of")
    tab.click("Save the sharp casts for research")
    expect warnings(tab) == []
    tab.click("Save")
    wait(5s)
    expect drawer(admin, skull) == [1, 2, 3, 4, 5]
    expect warnings(tab) == [would_leave("1 sharp cast")]
  })
}
