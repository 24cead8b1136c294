// An order as it's saved. While it's open, the casts that it's owed are requests on its bone's
// line.
import server/private_rows { Private }
import server/store
import ../share/bone { Price }
import ../share/ordering { Note, Wanted }
import ./casting/line { Cast }

// An order can go in several parcels, so that casts that are made needn't wait for a new mold.
pub data Parcel { casts: List<Cast>, note: Note }

// Canceling covers whatever hasn't been sent.
pub data Cancellation { by_staff: Bool, reason: Note }

pub data Order {
  bone_id: Text,
  wanted: Wanted,
  unit_price: Price,
  placed_at: Moment,
  parcels: List<Parcel> = [],
  cancellation: Cancellation? = none,
}

pub data OrderIndexes { customer: store.Index<Text> }

pub OrderIndexes is store.Indexes<Int, Private<Order>> {
  fn add_keys(edit self, _number: Int, order: Private<Order>) { @customer.add(order.owner) }
}

pub fn Order.sent(self) -> List<Cast> { @parcels.flat_map(parcel => parcel.casts) }

pub fn Order.is_open(self) -> Bool { @cancellation is none and @sent().size < @wanted.quantity }

// Nothing happens to a closed order, and the terms of an open one are fixed.
pub fn Order.can_become(self, later: Order) -> Bool {
  later == self
    or (@is_open()
      and later == Order { ..self, parcels: later.parcels, cancellation: later.cancellation })
}
