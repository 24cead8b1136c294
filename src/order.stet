// An order as it's saved. While it's open, the casts that it's owed are requests on its bone's
// line.
import json { Json }
import server/private_rows { Private }
import server/store
import ../share/bone { Price }
import ../share/happening { Happening }
import ../share/ordering { Wanted }
import ./casting/line { Cast, Request }

// Casts can be sent as they're made, and canceling covers whatever hasn't been.
pub data Order {
  bone_id: Text,
  wanted: Wanted,
  email: Text,  // the customer's, for the invoice
  unit_price: Price,
  placed_at: Moment,
  sent: List<Cast> = [],
  is_canceled: Bool = false,
}

// Whoever may see an order is sent the whole of each event in its history.
pub data Event { at: Moment, happening: Happening }

pub Event is Json

// Each key starts with the customer's id.
pub data OrderIndexes {
  customer: store.Index<Text>,
  open: store.Index<Text>,
  placed: store.Index<(Text, Moment)>,
}

pub OrderIndexes is store.Indexes<Int, Private<Order>> {
  fn add_keys(edit self, _number: Int, stored: Private<Order>) {
    @customer.add(stored.owner)
    if stored.read_for_index(@open).is_open() { @open.add(stored.owner) }
    @placed.add((stored.owner, stored.read_for_index(@placed).placed_at))
  }
}

// No order is ever removed, so this bounds how fast one account can fill the store. It leaves room
// to open as many orders as are allowed, cancel them all and start again.
pub const max_daily_orders = 100

pub fn Order.is_open(self) -> Bool { not @is_canceled and @sent.size < @wanted.quantity }

pub fn Order.add_parcel(edit self, casts: [Cast]) {
  claim identical(self, Order { ..old self, sent: @sent }) and @sent == (old @sent) + casts
  claim @sent[..(old @sent).size] == old @sent
  claim every cast in casts { @sent.has(cast) }
  claim every at in (old @sent).size..@sent.size { casts.has(@sent[at]) }

  @sent.extend(casts)
}

// Whether the order is no longer owed what this request of its own stood for.
pub fn Order.settles(self, request: Request) -> Bool {
  @is_canceled or (request.place is :made(cast) and @sent.has(cast))
}

// Nothing happens to a closed order. The terms of an open one are fixed, and what has been sent
// stays sent.
pub fn Order.can_become(self, later: Order) -> Bool {
  has_same_terms = later == Order { ..self, sent: later.sent, is_canceled: later.is_canceled }
  keeps_sent = @sent.size <= later.sent.size and later.sent[..@sent.size] == @sent
  later == self or (@is_open() and has_same_terms and keeps_sent)
}

// Opens an order whoever it's from. A claim in main.stet keeps this for the store's rules.
pub fn open_for_rules(stored: Private<Order>) -> read Order {
  from stored

  stored.read(private_rows.read_as(stored.owner)) else panic("its owner can read it")
}

// Save orders through this, since its claim tells the rules' proofs what's inside.
pub fn seal(customer_id: Str, order: Order) -> Private<Order> {
  claim result.owner == customer_id and identical(open_for_rules(result), order)

  Private(customer_id, order)
}
