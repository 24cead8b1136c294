// Who may see and do what. Queries and mutations get their rows from these functions, and don't
// test the user themselves. An export that takes `Staff` is for preparators and admins alone.
import calls
import server/backend { User }
import server/private_rows { Private }
import ./casting/line { Line }
import ./order { Event, Order, open_for_rules }
import ./roles { Role }
import ./state { Basket, Specimen, State }

pub fn is_staff(user: User) -> Bool { user.role >= Role.preparator.rank() }

// Anyone may see a bone, even one that's off sale, since old orders link to it.
pub fn specimen(db: State, id: Str) -> Specimen {
  db.specimens.get(id) else fail calls.not_found("There's no such bone.")
}

// A line says nothing of who its orders are from, but only staff may be shown their numbers.
pub fn line(db: State, bone_id: Str) -> Line {
  claim if succeeds { identical(result, db.lines.row(bone_id) else Line()) }

  _ = specimen(db, bone_id)
  db.lines.get(bone_id) else Line()
}

// ## Orders

// The only way into a private row.
pub fn open<T>(user: User, stored: Private<T>) -> read T? {
  from stored

  claim (result is not none) == (stored.owner == user.id or user.role >= Role.preparator.rank())

  if stored.owner != user.id and not is_staff(user) { return none }
  stored.read(private_rows.read_as(stored.owner))
}

pub data FoundOrder { number: Int, customer_id: Text, order: Order }

pub spec fn FoundOrder.is_saved_in(self, db: State) -> Bool {
  db.orders.row(@number) is some(stored)
    and stored.owner == @customer_id
    and identical(@order, open_for_rules(stored))
}

// Someone else's order is refused just as one that doesn't exist is.
pub fn order(db: State, user: User, number: Int) -> FoundOrder {
  claim if succeeds {
    result.customer_id == user.id or user.role >= Role.preparator.rank()
  }

  claim if succeeds { result.number == number and result.is_saved_in(db) }

  if db.orders.get(number) is some(stored) and open(user, stored) is some(order) {
    return FoundOrder { number, customer_id: stored.owner, order }
  }

  fail calls.not_found("You have no order with that number.")
}

// Oldest first.
pub fn own_orders(db: State, user: User) -> List<FoundOrder> {
  db.orders.all_with_key(it => it.customer, user.id).keys().map(number => order(db, user, number))
}

pub fn newest_own_order(db: State, user: User) -> FoundOrder? {
  newest = db.orders.all_with_key(it => it.customer, user.id).reversed().limit(1).keys()
  order(db, user, try newest.first())
}

// Oldest first.
pub fn history(db: State, user: User, order_number: Int) -> List<Event> {
  db.history.all().under(order_number).values().filter_map(stored => copy open(user, stored))
}

// ## Baskets

// The user's own. Not even staff are given another's.
pub fn basket(db: State, user: User) -> Basket {
  stored = db.baskets.get(user.id) else return Basket {}
  open(user, stored) else panic("a basket is saved under its owner's id")
}
