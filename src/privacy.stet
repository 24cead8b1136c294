// Proves that what's in one customer's order or basket makes no difference to what an outsider is
// sent. Nothing calls this code. access.tests tries the queries that aren't here, and the
// mutations.
import server/backend { User }
import server/private_rows { Private }
import ./basket
import ./catalog
import ./order { Order, seal }
import ./roles { Role }
import ./state { Basket, State }
import ./tracking

type Outcome<T, E> = replied(T) | refused(E)

fn outcome<T, E>(query: fn() -> T fails E) -> Outcome<T, E> {
  :replied(query() catch refusal { return :refused(refusal) })
}

// Hands the order to another customer, and rewrites all that it says.
pub fn catalog_hides_orders(
  edit db: State,
  viewer: User?,
  bone_id: Text,
  number: Int,
  other_customer: Text,
  other_order: Order,
) -> ProofOnly<Bool> fails nothing {
  claim result

  before = (
    outcome(() => catalog.listing(viewer, db, bone_id)),
    outcome(() => catalog.molds_in_use(viewer, db, bone_id)),
    outcome(() => catalog.on_sale(viewer, db)),
  )
  db.orders.put(number, seal(other_customer, other_order))
  after = (
    outcome(() => catalog.listing(viewer, db, bone_id)),
    outcome(() => catalog.molds_in_use(viewer, db, bone_id)),
    outcome(() => catalog.on_sale(viewer, db)),
  )
  proof_only(identical(before, after))
}

// Rewrites another customer's basket. The viewer may be staff.
pub fn basket_hides_others(
  edit db: State,
  viewer: User,
  other_customer: Text,
  other_basket: Basket,
) -> ProofOnly<Bool> fails nothing {
  claim result

  if other_customer == viewer.id { return proof_only(true) }
  before = outcome(() => basket.mine(viewer, db))
  db.baskets.put(other_customer, Private(other_customer, other_basket))
  after = outcome(() => basket.mine(viewer, db))
  proof_only(identical(before, after))
}

pub fn order_page_hides_others(
  edit db: State,
  viewer: User,
  asked_for: Int,
  number: Int,
  other_customer: Text,
  other_order: Order,
) -> ProofOnly<Bool> fails nothing {
  claim result

  if viewer.role >= Role.preparator.rank() { return proof_only(true) }
  if db.orders.get(number)?.owner == viewer.id or other_customer == viewer.id {
    return proof_only(true)
  }

  before = outcome(() => tracking.one(viewer, db, asked_for))
  db.orders.put(number, seal(other_customer, other_order))
  after = outcome(() => tracking.one(viewer, db, asked_for))
  proof_only(identical(before, after))
}
