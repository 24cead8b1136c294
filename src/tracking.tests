import server/scenarios { TestClient }
import ./account { joined, signed_in }
import ./main { play }
import ./molds { add_skull }
import ./orders { ordering }
import ./catalog

pub fn casts_of(customer: TestClient, order: Int) -> List<Progress> {
  customer.send(Server.tracking.one(order)).casts
}

test "a later study order goes first, and takes only what's free" with scenarios {
  play(() => {
    (skull, school, museum) = (add_skull(signed_in("admin"), 3, 3), joined("ann"), joined("bo"))
    display = school.send(ordering(skull, :display, 2))
    study = museum.send(ordering(skull, :study, 3))
    expect casts_of(school, display) == [:booked(0, 2, 1), :booked(0, 3, 2)]
    expect casts_of(museum, study) == [:booked(0, 1, 0), :waiting(0), :waiting(1)]
  })
}

test "a customer sees only their own orders, and staff see any" with scenarios {
  play(() => {
    (admin, ann, bo) = (signed_in("admin"), joined("ann"), joined("bo"))
    skull = add_skull(admin, 5, 2)
    (anns, bos) = (ann.send(ordering(skull, :study, 1)), bo.send(ordering(skull, :study, 1)))
    expect bo.send(Server.tracking.mine()).map(order => order.number) == [bos]
    expect bo.send(Server.tracking.one(anns)) fails e and e.kind is :not_found
    expect admin.send(Server.tracking.one(anns)).address == "1 Cave Road"

    cells = bo.send(Server.tracking.one(bos)).molds[0].cells
    expect cells.filter_map(cell => cell.order) == [bos]
    expect bo.send(Server.catalog.molds_in_use(skull))[0].cells.all(cell => cell.order is none)
  })
}
