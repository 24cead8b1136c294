// What a customer says when ordering, and how an order can stand.
import ./bone { Name, Quality }
import ./order_limits { max_quantity }

pub type Quantity = Int where 1 <= it <= max_quantity, "Order from 1 to 30 at a time."

pub type Address = Text
  where not it.is_blank() and it.char_count() <= 300, "Enter an address of up to 300 characters."

pub type Note = Text where it.char_count() <= 500, "Keep it to 500 characters."

// What tells an item from the others in its order.
pub data ItemKey { bone_id: Text, quality: Quality }

pub table Sending | label: Str {
  as_made         | "Send as they're made"
  together        | "Send together"
}

// Whether an order can't have a parcel yet. `unmade` counts its casts that are booked or waiting.
pub fn is_held_up(sending: Sending, unmade: Int) -> Bool { sending is :together and unmade > 0 }

// What a customer adds to their basket when they order it.
pub data Checkout {
  institution: Name,
  address: Address,
  note: Note = "",
  sending: Sending = :as_made,
}

pub table Stage | label: Str           | tone: Literal {
  waiting       | "Waiting for a mold" | "primary"
  booked        | "Accepted"           | "hue-1"
  ready         | "Ready to send"      | "success"
  sent          | "Sent"               | "plain"
  canceled      | "Canceled"           | "plain"
}
