// Ordering a bone. The form says beforehand how many casts would have to wait.
import calls
import editing { Draft }
import router
import /share/bone { Dollars, Quality }
import /share/ordering { Wanted }
import /src/catalog { Listing, Offer }
import /src/orders
import /src/tracking { Delivery }
import ./layout { Field }
import ./words

pub view OrderForm(listing: Listing, last_delivery: Delivery) {
  var draft = Draft<Wanted>.blank().preset((edit new) => {
    editing.enter(edit new.institution, last_delivery.institution)
    editing.enter(edit new.address, last_delivery.address)
  })

  live decision = calls.deciding_on(listing.bone)
  live quality = @draft.quality.value() else Quality.display
  live quantity: Int = @draft.quantity.value() else 0
  live available = listing.offers.first_where(it => it.quality == @quality)?.available else 0
  live waiting = max(0, @quantity - @available)
  live total = Dollars.units(listing.bone.price(@quality).units * @quantity)

  <form
    class="card"
    edits={edit @draft}
    key={listing.id}
    on.submit={
      number = await Server.orders.place(listing.id, @decision.seen, @waiting, form)
      router.push("/orders/{number}")
    }
  >
    <h2>"Order casts"</h2>
    <div class="choices" role="radiogroup" aria-label="Quality">
      for offer in listing.offers {
        <label class="choice">
          <input
            type="radio"
            name="quality"
            aria-label={offer.quality.label}
            value={offer.quality.name}
            checked={edit @draft.quality}
          />
          <OfferText offer={offer}/>
        </label>
      }
    </div>
    <Field label="How many" type="number" min="1" value={edit @draft.quantity} required/>
    if @quantity > 0 { <Outlook quantity={@quantity} waiting={@waiting}/> }
    <Field
      label="School or museum"
      autocomplete="organization"
      value={edit @draft.institution}
      required
    />
    <label>
      "Delivery address"
      <textarea
        rows="2"
        autocomplete="street-address"
        value={edit @draft.address}
        required
      ></textarea>
    </label>
    <Field label="What it's for (optional)" value={edit @draft.note}/>
    <div class="row">
      <p class="total">"Total " <b class="number">{words.dollars(@total)}</b></p>
      <button class="primary end">"Place order"</button>
    </div>
  </form>
}

pub view OfferText(offer: Offer) {
  <span class="offer-text">
    <span class="row">
      <span class="badge {offer.quality.name}">{offer.quality.label}</span>
      <span class="muted stock">{words.stock(offer.available)}</span>
      <b class="number end">{words.dollars(offer.price)}</b>
    </span>
    <small class="muted">
      match offer.quality {
        :study => "One of a mold's first casts, sharp enough to measure."
        :display => "True to shape, though the finest detail may be soft."
      }
    </small>
  </span>
}

view Outlook(quantity: Int, waiting: Int) {
  <p role="status" class="alert outlook" class.success={waiting == 0} class.warning={waiting > 0}>
    if waiting == 0 {
      "{words.casts(quantity)} will be accepted now. No later order can take your place."
    } else if waiting == quantity {
      "{words.casts(quantity)} will wait for a new mold."
    } else {
      "{words.casts(quantity - waiting)} will be accepted now, and {waiting} will wait for a new mold."
    }
  </p>
}
