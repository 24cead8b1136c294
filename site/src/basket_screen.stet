// A customer's basket, which says beforehand how many casts would have to wait.
import calls { Seen }
import router
import /share/item_words
import /share/order_limits { max_quantity }
import /share/ordering { Checkout, ItemKey, Quantity }
import /src/basket { Quote, QuotedItem }
import /src/orders
import /src/tracking
import ./delivery_form { DeliveryForm }
import ./drawing { Drawing }
import ./layout { Shell }
import ./words

view BasketScreen() at "/basket" in Shell {
  live shown = await Server.basket.mine()
  live last_delivery = await Server.tracking.last_delivery()

  // What was shown when the customer last did something: opened the basket, changed it, or had an
  // order refused. `shown` also follows other people's changes, which they may not have noticed.
  var agreed = @shown

  action set_quantity(item: ItemKey, quantity: Quantity) {
    overlap if running  // so that each call is pending at once. The page still sends them in turn.

    await Server.basket.set_quantity(item, quantity)
    @agreed = @shown
  }

  action remove(item: ItemKey) {
    overlap if running

    await Server.basket.remove(item)
    @agreed = @shown
  }

  fn place(checkout: Checkout) {
    // allow(unchecked-edit): `agreed` does the job of `deciding_on`, which wouldn't name the bone.
    seen = Seen.of(figures_to_order(@agreed, @shown))
    number = await Server.orders.place(seen, checkout) catch refusal {
      // The refusal says what has changed, so a second press agrees to that.
      if refusal.kind is :invalid { @agreed = await Server.basket.mine() }
      fail refusal
    }

    router.push("/orders/{number}")
  }

  <title>"Basket"</title>
  <header><h1>"Basket"</h1><a class="button" href="/">"Add more bones"</a></header>
  if @shown.items.is_empty() {
    <p class="empty">"Your basket is empty."</p>
  }

  // The form outlasts an empty basket, so it's only hidden. If it were removed, the page would say
  // that what had been typed in it was lost.
  <div class="two-columns" hidden={@shown.items.is_empty()}>
    <div class="stack">
      <ul class="list basket">
        for item in @shown.items {
          <ItemRow
            item={item}
            on.choose={set_quantity(item.item, value)}
            on.remove={remove(item.item)}
          />
        }
      </ul>
      <p class="muted">
        "Nothing is reserved until you place the order. After that, no later order can take your places."
      </p>
    </div>
    <DeliveryForm
      total={@shown.total}
      last_delivery={@last_delivery}
      is_basket_saving={set_quantity.running or remove.running}
      on.place={await place(value)}
    />
  </div>
}

// An order is placed on the figures that were agreed, and the server refuses it if any bone has
// changed or more would wait. Only good news counts without a press: if fewer casts are now shown
// as waiting, the customer may be ordering because of that.
fn figures_to_order(agreed: Quote, shown: Quote) -> Quote {
  Quote {
    ..agreed,
    items: agreed.items.map(was => {
      now = shown.items.first_where(it => it.item == was.item) else was
      QuotedItem { ..was, waiting: min(was.waiting, now.waiting) }
    }),
  }
}

view ItemRow(item: QuotedItem, on.choose: Quantity, on.remove) {
  // What they last chose, until that's saved or has failed.
  live quantity = Server.basket.set_quantity.pending_for(item.item)?.quantity else item.quantity

  name = item_words.name(item.bone.name, item.item.quality)

  <li>
    <span class="plate thumbnail wide-only"><Drawing shape={item.bone.shape}/></span>
    <div>
      <a href="/bones/{item.item.bone_id}">{name}</a>
      <small>"{words.dollars(item.bone.price(item.item.quality))} each"</small>
      if not item.bone.is_on_sale {
        <span class="status danger">"Off sale"</span>
      } else if item.waiting > 0 {
        <span class="status warning">"{item.waiting} would wait for a new mold"</span>
      } else {
        <span class="status success">"None would wait"</span>
      }
    </div>
    <select aria-label="How many of {name}" value={@quantity} on.change={on.choose(value)}>
      for count in 1..=max_quantity { <option value="{count}">"{count}"</option> }
    </select>
    <b class="number price">{words.dollars(item.price)}</b>
    <button class="ghost small" aria-label="Remove {name}" on.click={on.remove()}>"Remove"</button>
  </li>
}
