// An order as it's saved. The casts that an open item is owed are requests on its bone's line.
import json { Json }
import server/private_rows { Private }
import server/store
import ../share/bone { Dollars, Name, Price, Quality }
import ../share/happening { Happening, Mention }
import ../share/order_limits { max_items }
import ../share/ordering { Address, ItemKey, Note, Quantity, Sending }
import ./casting/line { Cast, Request }
import ./order_v1 { OrderV1 }

// Canceling an item covers whatever hasn't been sent.
pub data Item {
  quantity: Quantity,
  unit_price: Price,
  sent: List<Cast> = [],
  is_canceled: Bool = false,
}

pub data Order {
  items: Map<ItemKey, Item>,
  institution: Name,
  address: Address,
  note: Note = "",
  email: Text,  // the customer's, for the invoice
  placed_at: Moment,
  sending: Sending = :as_made,
  is_urgent: Bool = false,  // This only counts while it's open.
} where 1 <= items.size <= max_items

pub Order is store.Row {
  version = 2

  fn upgrade(take old: OrderV1) -> Order {
    var items = Map<ItemKey, Item>()
    items[ItemKey { bone_id: old.bone_id, quality: old.wanted.quality }] = Item {
      quantity: old.wanted.quantity,
      unit_price: old.unit_price,
      sent: old.sent,
      is_canceled: old.is_canceled,
    }

    Order {
      items,
      institution: old.wanted.institution,
      address: old.wanted.address,
      note: old.wanted.note,
      email: old.email,
      placed_at: old.placed_at,
    }
  }
}

// Whoever may see an order is sent the whole of each event in its history. One from before there
// were baskets mentions no item.
pub data Event { at: Moment, happening: Happening, mentions: List<Mention> = [] }

pub Event is Json

// Each key starts with the customer's id.
pub data OrderIndexes {
  customer: store.Index<Text>,
  open_items: store.Index<Text>,
  placed_items: store.Index<(Text, Moment, Int)>,  // a key for each item, ending in its position
}

pub OrderIndexes is store.Indexes<Int, Private<Order>> {
  fn add_keys(edit self, _number: Int, stored: Private<Order>) {
    order = stored.read_for_index(@customer)
    @customer.add(stored.owner)
    if order.is_open() {
      @open_items.add_amount(stored.owner, order.open_items().size)
    }

    for position in 0..order.items.size {
      @placed_items.add((stored.owner, order.placed_at, position))
    }
  }
}

pub fn Item.is_open(self) -> Bool { not @is_canceled and @sent.size < @quantity }

pub fn Item.unsent(self) -> Int { @quantity - @sent.size }

// A canceled item is only charged for the casts that were sent.
pub fn Item.charged(self) -> Int {
  if @is_canceled { @sent.size } else { @quantity }
}

pub fn Item.total(self) -> Dollars { Dollars.units(@unit_price.units * @charged()) }

pub fn Order.total(self) -> Dollars {
  Dollars.units(@items.values().sum(item => item.total().units))
}

pub fn Order.is_open(self) -> Bool {
  any _, item in @items { item.is_open() }
}

pub fn Order.has_open(self, key: ItemKey) -> Bool {
  @items.get(key) is some(item) and item.is_open()
}

pub fn Order.open_items(self) -> List<ItemKey> {
  claim every key in result { @has_open(key) }
  claim every i, key in result { not result[..i].has(key) }

  @items.keys().filter(key => @has_open(key))
}

pub fn Item.add_parcel(edit self, casts: [Cast]) {
  claim identical(self, Item { ..old self, sent: @sent }) and @sent == (old @sent) + casts
  claim @sent[..(old @sent).size] == old @sent
  claim every cast in casts { @sent.has(cast) }
  claim every at in (old @sent).size..@sent.size { casts.has(@sent[at]) }

  @sent.extend(casts)
}

pub fn Order.cancel(edit self, bone_id: Text, qualities: [Quality]) {
  claim @has_canceled(bone_id, qualities, old self)

  for quality in qualities { @items[ItemKey { bone_id, quality }].is_canceled = true }
}

// Its items of that bone and those qualities are canceled, and nothing else has changed.
pub spec fn Order.has_canceled(self, bone_id: Text, qualities: [Quality], earlier: Order) -> Bool {
  identical(self, Order { ..earlier, items: @items }) and every key: ItemKey {
    if key.bone_id == bone_id and qualities.has(key.quality) {
      earlier.items.get(key) is some(was)
        and identical(@items.get(key), some(Item { ..was, is_canceled: true }))
    } else {
      identical(@items.get(key), earlier.items.get(key))
    }
  }
}

pub fn Order.has_sent_nothing(self) -> Bool {
  every _, item in @items { item.sent.is_empty() }
}

pub fn Order.has_sent_nothing_since(self, earlier: Order) -> Bool {
  every key, item in @items {
    earlier.items.get(key) is some(was) and item.sent.size <= was.sent.size
  }
}

// Whether the order is no longer owed what this request of its own stood for.
pub fn Order.settles(self, bone_id: Text, request: Request) -> Bool {
  item = @items.get(ItemKey { bone_id, quality: request.quality }) else return false
  item.is_canceled or (request.place is :made(cast) and item.sent.has(cast))
}

// An order keeps its terms and its items, and gains no more. While it's open, it can stop being
// sent together, and be marked as urgent or not.
pub fn Order.can_become(self, later: Order) -> Bool {
  later == Order { ..self, items: later.items, sending: later.sending, is_urgent: later.is_urgent }
    and (later.is_urgent == @is_urgent or @is_open())
    and (later.sending == @sending or (@is_open() and later.sending is :as_made))
    and (every key, _ in later.items { @items.has(key) })
    and every key, item in @items { later.items.get(key) is some(now) and item.can_become(now) }
}

// Nothing happens to a closed item. The terms of an open one are fixed, and what has been sent
// stays sent.
pub fn Item.can_become(self, later: Item) -> Bool {
  has_same_terms = later == Item { ..self, sent: later.sent, is_canceled: later.is_canceled }
  keeps_sent = @sent.size <= later.sent.size and later.sent[..@sent.size] == @sent
  later == self or (@is_open() and has_same_terms and keeps_sent)
}

// Opens an order whoever it's from. A claim in main.stet keeps this for the store's rules.
pub fn open_for_rules(stored: Private<Order>) -> read Order {
  from stored

  stored.read(private_rows.read_as(stored.owner)) else panic("its owner can read it")
}

// Save orders through this, since its claim tells the rules' proofs what's inside.
pub fn seal(customer_id: Str, order: Order) -> Private<Order> {
  claim result.owner == customer_id and identical(open_for_rules(result), order)

  Private(customer_id, order)
}
