// An order as it's saved. While it's open, its casts are requests on its bone's line.
import server/private_rows { Private }
import server/store
import ../share/bone { Price }
import ../share/ordering { Note, Wanted }
import ./casting/line { Cast }

pub type Status = open | sent(casts: List<Cast>, note: Note) | canceled(reason: Note)

pub data Order {
  bone_id: Text,
  wanted: Wanted,
  unit_price: Price,
  placed_at: Moment,
  status: Status = :open,
}

pub data OrderIndexes { customer: store.Index<Text> }

pub OrderIndexes is store.Indexes<Int, Private<Order>> {
  fn add_keys(edit self, _number: Int, order: Private<Order>) { @customer.add(order.owner) }
}

// All that can happen to an order is that it's closed, once.
pub fn Order.can_become(self, later: Order) -> Bool {
  later == self or (@status is :open and later == Order { ..self, status: later.status })
}
