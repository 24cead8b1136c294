// A customer's basket, which says beforehand how many casts would have to wait, and the form that
// orders it.
import calls { Seen }
import drafts
import editing { Draft }
import router
import /share/ordering { Checkout, ItemKey, Quantity, Sending, max_quantity }
import /share/typed { isolate }
import /src/basket { Quote, QuotedItem }
import /src/orders
import /src/tracking { Delivery }
import ./drawing { Drawing }
import ./layout { Field, Shell }
import ./words

view BasketScreen() at "/basket" in Shell {
  live quote = await Server.basket.mine()
  live last_delivery = await Server.tracking.last_delivery()

  // The figures follow other people's changes, which the customer may not notice. So the order is
  // placed on those from their own last press, and the server names any bone that's worse since.
  var agreed = @quote

  // A quantity of none removes the item.
  action change(item: ItemKey, quantity: Quantity?) {
    overlap if running  // so that each call is pending at once. The page still sends them in turn.

    match quantity {
      some(count) => await Server.basket.set_quantity(item, count)
      none => await Server.basket.remove(item)
    }

    @agreed = @quote
  }

  fn place(checkout: Checkout) {
    // allow(unchecked-edit): `agreed` does the job of `deciding_on`, which wouldn't name the bone.
    seen = Seen.of(least_waiting(@agreed, @quote))
    number = await Server.orders.place(seen, checkout) catch e {
      if e.kind is :invalid { @agreed = await Server.basket.mine() }
      fail e
    }

    router.push("/orders/{number}")
  }

  <title>"Basket"</title>
  <header><h1>"Basket"</h1><a class="button" href="/">"Add more bones"</a></header>
  if @quote.items.is_empty() {
    <p class="empty">"Your basket is empty."</p>
  }

  // If the form were removed instead, the page would say that its text had been lost.
  <div class="two-columns" hidden={@quote.items.is_empty()}>
    <div class="stack">
      <ul class="list basket">
        for item in @quote.items {
          <ItemRow item={item} on.change={change(item.item, value)}/>
        }
      </ul>
      <p class="muted">
        "Nothing is reserved until you place the order. After that, no later order can take your places."
      </p>
    </div>
    <CheckoutForm
      quote={@quote}
      last_delivery={@last_delivery}
      is_changing={change.running}
      on.place={await place(value)}
    />
  </div>
}

// The agreed figures, but with fewer waiting wherever the latest show that.
fn least_waiting(agreed: Quote, latest: Quote) -> Quote {
  Quote {
    ..agreed,
    items: agreed.items.map(was => {
      now = latest.items.first_where(it => it.item == was.item) else was
      QuotedItem { ..was, waiting: min(was.waiting, now.waiting) }
    }),
  }
}

view ItemRow(item: QuotedItem, on.change: Quantity?) {
  // What they last chose, until that's saved or has failed.
  live quantity = Server.basket.set_quantity.pending_for(item.item)?.quantity else item.quantity

  name = "{isolate(item.bone.name)}, {item.item.quality.name}"

  <li>
    <span class="plate thumbnail wide-only"><Drawing shape={item.bone.shape}/></span>
    <div>
      <a href="/bones/{item.item.bone_id}">{name}</a>
      <small>"{words.dollars(item.bone.price(item.item.quality))} each"</small>
      if not item.bone.is_on_sale {
        <span class="status danger">"Off sale"</span>
      } else if item.waiting > 0 {
        <span class="status warning">"{item.waiting} would wait for a new mold"</span>
      } else {
        <span class="status success">"None would wait"</span>
      }
    </div>
    <select aria-label="How many of {name}" value={@quantity} on.change={on.change(value)}>
      for count in 1..=max_quantity { <option value="{count}">"{count}"</option> }
    </select>
    <b class="number price">{words.dollars(item.price)}</b>
    <button class="ghost small" aria-label="Remove {name}" on.click={on.change(none)}>
      "Remove"
    </button>
  </li>
}

view CheckoutForm(quote: Quote, last_delivery: Delivery, is_changing: Bool, on.place: Checkout) {
  var draft = Draft<Checkout>.blank().preset((edit new) => {
    editing.enter(edit new.institution, last_delivery.institution)
    editing.enter(edit new.address, last_delivery.address)
  })

  // A draft is for one order. So once that's placed, even on another device, the form starts
  // afresh.
  name = "checkout after {last_delivery.order else 0}"

  <form
    class="card"
    edits={edit @draft}
    key={name}
    on.submit={
      await on.place(form)
      form.reset()
    }
  >
    <h2>"Delivery"</h2>
    <Field
      label="School or museum"
      autocomplete="organization"
      value={edit @draft.institution}
      required
    />
    <label>
      "Delivery address"
      <textarea
        rows="2"
        autocomplete="street-address"
        value={edit @draft.address}
        required
      ></textarea>
    </label>
    <Field label="What it's for (optional)" value={edit @draft.note}/>
    <div class="choices" role="radiogroup" aria-label="Sending">
      for sending in Sending.all {
        <label class="choice">
          <input
            type="radio"
            name="sending"
            aria-label={sending.label}
            value={sending.name}
            checked={edit @draft.sending}
          />
          <span><b>{sending.label}</b><small class="muted">{explain(sending)}</small></span>
        </label>
      }
    </div>
    <drafts.Autosave name={name}/>
    <div class="row">
      <p class="total">"Total " <b class="number">{words.dollars(quote.total)}</b></p>
      <button class="primary end" disabled={is_changing}>"Place order"</button>
    </div>
  </form>
}

table explain(sending: Sending) -> Str {
  :as_made  => "Each parcel takes whatever is ready."
  :together => "One parcel, once every cast is made."
}
