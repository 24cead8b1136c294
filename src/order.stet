// An order as it's saved. While it's open, the casts that it's owed are requests on its bone's
// line.
import json { Json }
import server/private_rows { Private }
import server/store
import ../share/bone { Price }
import ../share/happening { Happening }
import ../share/ordering { Wanted }
import ./casting/line { Cast }

// Casts can be sent as they're made, and canceling covers whatever hasn't been.
pub data Order {
  bone_id: Text,
  wanted: Wanted,
  email: Text,  // the customer's, for the invoice
  unit_price: Price,
  placed_at: Moment,
  sent: List<Cast> = [],
  is_canceled: Bool = false,
}

// Whoever may see an order is sent the whole of each event in its history.
pub data Event { at: Moment, happening: Happening }

pub Event is Json

pub data OrderIndexes { customer: store.Index<Text> }

pub OrderIndexes is store.Indexes<Int, Private<Order>> {
  fn add_keys(edit self, _number: Int, order: Private<Order>) { @customer.add(order.owner) }
}

pub fn Order.is_open(self) -> Bool { not @is_canceled and @sent.size < @wanted.quantity }

// Nothing happens to a closed order, and the terms of an open one are fixed.
pub fn Order.can_become(self, later: Order) -> Bool {
  later == self
    or (@is_open() and later == Order { ..self, sent: later.sent, is_canceled: later.is_canceled })
}
