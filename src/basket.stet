// A customer's basket. It reserves nothing, so its figures are worked out whenever it's shown.
import calls
import server/backend { Tx, User }
import server/private_rows { Private }
import ../share/bone { Bone, Dollars, Quality }
import ../share/order_limits { max_items, max_quantity }
import ../share/ordering { ItemKey, Quantity }
import ../share/text_direction { isolate }
import ./access
import ./state { Basket, State }

// `waiting` is how many of its casts would wait for a new mold.
pub data QuotedItem {
  key item: ItemKey,
  bone: Bone,
  quantity: Quantity,
  price: Dollars,
  waiting: Int,
}

pub data Quote { items: List<QuotedItem>, total: Dollars }

export query mine(user: User, db: State) -> Quote {
  basket = access.basket(db, user)
  items = basket.items.map((key, quantity) => {
    bone = access.specimen(db, key.bone_id).bone
    QuotedItem {
      item: key,
      bone,
      quantity,
      price: Dollars.units(bone.price(key.quality).units * quantity),
      waiting: max(0, quantity - room_for(db, basket, key)),
    }
  })

  Quote { items, total: Dollars.units(items.sum(item => item.price.units)) }
}

// A study item takes its places before the display item of the same bone.
fn room_for(db: State, basket: Basket, key: ItemKey) -> Int {
  var line = access.line(db, key.bone_id)
  if key.quality is :display
      and basket.items.get(ItemKey { ..key, quality: :study }) is some(study) {
    line.add_item(0, :study, study)  // This copy isn't saved, so any number will do.
  }

  line.available(key.quality)
}

export mutation add(
  user: User,
  edit db: State,
  edit tx: Tx,
  bone_id: Text,
  quality: Quality,
  quantity: Quantity,
) {
  bone = access.specimen(db, bone_id).bone
  if not bone.is_on_sale {
    fail calls.invalid("{isolate(bone.name)} has been taken off sale.")
  }

  key = ItemKey { bone_id, quality }
  var items = access.basket(db, user).items
  if not items.has(key) and items.size >= max_items {
    fail calls.invalid(
      "A basket holds {max_items} items at most. Remove one, or order those first."
    )
  }

  had: Int = items.get(key) else 0
  items[key] = Quantity.of(had + quantity) else fail calls.invalid(
    "Your basket has {had} of these already, and may have {max_quantity} at most.",
    field: "quantity",
  )
  save(edit db, tx, Basket { items })
}

export mutation set_quantity(
  user: User,
  edit db: State,
  edit tx: Tx,
  item: ItemKey,
  quantity: Quantity,
) {
  var items = access.basket(db, user).items
  if not items.has(item) { fail calls.invalid("That's no longer in your basket.") }
  items[item] = quantity
  save(edit db, tx, Basket { items })
}

export mutation remove(user: User, edit db: State, edit tx: Tx, item: ItemKey) {
  save(edit db, tx, Basket { items: access.basket(db, user).items.filter((key, _) => key != item) })
}

fn save(edit db: State, tx: Tx, basket: Basket) {
  db.baskets.put(tx.user_id, Private(tx.user_id, basket))
}
