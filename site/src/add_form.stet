// Adding a bone to the basket.
import router
import /src/basket
import /src/catalog { Listing, Offer }
import ./layout { Field }
import ./words

pub view AddForm(listing: Listing) {
  // allow(unchecked-edit): this adds to the basket, and shows nothing that it replaces.
  <form
    class="card"
    key={listing.id}
    on.submit={
      await Server.basket.add(listing.id, form)
      form.reset()
      router.push("/basket")
    }
  >
    <h2>"Order casts"</h2>
    <div class="choices" role="radiogroup" aria-label="Quality">
      for offer in listing.offers {
        <label class="choice">
          <input
            type="radio"
            name="quality"
            aria-label={offer.quality.label}
            value={offer.quality.name}
            checked={offer.quality == :display}
          />
          <OfferText offer={offer}/>
        </label>
      }
    </div>
    <Field label="How many" name="quantity" type="number" min="1" value="1" required/>
    <footer><button class="primary">"Add to basket"</button></footer>
  </form>
}

pub view OfferText(offer: Offer) {
  <span class="offer-text">
    <span class="row">
      <span class="badge {offer.quality.name}">{offer.quality.label}</span>
      <span class="muted stock">{words.stock(offer.available)}</span>
      <b class="number end">{words.dollars(offer.price)}</b>
    </span>
    <small class="muted">
      match offer.quality {
        :study => "One of a mold's first casts, sharp enough to measure."
        :display => "True to shape, though the finest detail may be soft."
      }
    </small>
  </span>
}
