import calls { Edit, ExportCall }
import tasks
import server/scenarios { TestClient, anonymous, kill, start }
import ../share/bone { Quality }
import ./account { joined, signed_in }
import ./catalog { sample_bone }
import ./main { play }
import ./molds { add_skull }

pub fn wanted(quality: Quality, quantity: Int) -> Wanted {
  Wanted { quality, quantity, institution: "Naracoorte High", address: "1 Cave Road" }
}

// An order for skulls, from someone who doesn't mind waiting unless `may_wait` says so.
pub fn ordering(
  skull: Str,
  quality: Quality,
  quantity: Int,
  may_wait: Int = 30,
) -> ExportCall<Int> {
  Server.orders.place(skull, Seen.of(sample_bone("Skull")), may_wait, wanted(quality, quantity))
}

// How many study casts and how many display casts the catalog offers.
pub fn available(skull: Str) -> List<Int> {
  anonymous().send(Server.catalog.listing(skull)).offers.map(offer => offer.available)
}

test "five schools race for three casts, and exactly three get one" with scenarios {
  play(() => {
    simulate(only: [], () => {
      skull = add_skull(signed_in("admin"), 3, 0)
      schools = ["ann", "bo", "cy", "di", "ed"].map(name => joined(name))
      call = ordering(skull, :display, 1, may_wait: 0)
      replies = tasks.map_index(schools.size, i => schools[i].post_call(call))
      expect replies.count(reply => reply.status() == 200) == 3
      expect replies.count(reply => reply.contains("1 of yours would wait")) == 2
    })
  })
}

test "an order is placed once, even if the server crashes or its disk fails" with scenarios {
  play(() => {
    skull = add_skull(signed_in("admin"), 10, 4)
    same_call = joined("ann").with_header("idempotency-key", "first-order")
    _ = simulate(() => same_call.post_call(ordering(skull, :study, 3)))
    expect same_call.send(ordering(skull, :study, 3)) == 1001
    kill()
    start([])
    expect available(skull) == [1, 7]
  })
}

test "nobody orders at a price that has changed, or a bone that's off sale" with scenarios {
  play(() => {
    (admin, ann) = (signed_in("admin"), joined("ann"))
    (skull, was) = (add_skull(admin, 10, 4), sample_bone("Skull"))
    dearer = Bone { ..was, study_price: 900 }
    _ = admin.send(Server.catalog.update(skull, Edit.of(was, dearer)))
    expect ann.send(ordering(skull, :study, 1)) fails e and e.message.contains("price")

    withdrawn = Bone { ..was, is_on_sale: false }
    _ = admin.send(Server.catalog.update(skull, Edit.of(dearer, withdrawn)))
    expect ann.send(Server.orders.place(skull, Seen.of(withdrawn), 0, wanted(:study, 1))) fails e
      and e.message == "This bone has been taken off sale."
    expect available(skull) == [4, 10]
  })
}

test "a visitor can't order, and a customer can't have more than forty orders open" with scenarios {
  play(() => {
    (skull, ann) = (add_skull(signed_in("admin"), 10, 4), joined("ann"))
    expect anonymous().send(ordering(skull, :study, 1)) fails e and e.kind is :signed_out
    for _ in 0..40 { _ = ann.send(ordering(skull, :display, 1)) }
    expect ann.send(ordering(skull, :display, 1)) fails e and e.message.contains("40 orders open")
    expect joined("bo").send(ordering(skull, :display, 1)) == 1041
  })
}
