// The basket's form, which says where and how to send an order, and places it.
import drafts
import editing { Draft }
import /share/bone { Dollars }
import /share/ordering { Checkout, Sending }
import /src/tracking { Delivery }
import ./layout { Field }
import ./words

pub view DeliveryForm(
  total: Dollars,
  last_delivery: Delivery,
  is_basket_saving: Bool,
  on.place: Checkout,
) {
  var draft = Draft<Checkout>.blank().preset((edit new) => {
    editing.enter(edit new.institution, last_delivery.institution)
    editing.enter(edit new.address, last_delivery.address)
  })

  <form
    class="card"
    edits={edit @draft}
    key={draft_name(last_delivery.order)}
    on.submit={
      await on.place(form)
      form.reset()
    }
  >
    <h2>"Delivery"</h2>
    <Field
      label="School or museum"
      autocomplete="organization"
      value={edit @draft.institution}
      required
    />
    <label>
      "Delivery address"
      <textarea
        rows="2"
        autocomplete="street-address"
        value={edit @draft.address}
        required
      ></textarea>
    </label>
    <Field label="What it's for (optional)" value={edit @draft.note}/>
    <div class="choices" role="radiogroup" aria-label="Sending">
      for sending in Sending.all {
        <label class="choice">
          <input
            type="radio"
            name="sending"
            aria-label={sending.label}
            value={sending.name}
            checked={edit @draft.sending}
          />
          <span><b>{sending.label}</b><small class="muted">{explain(sending)}</small></span>
        </label>
      }
    </div>
    <drafts.Autosave name={draft_name(last_delivery.order)}/>
    <div class="row">
      <p class="total">"Total " <b class="number">{words.dollars(total)}</b></p>
      <button class="primary end" disabled={is_basket_saving}>"Place order"</button>
    </div>
  </form>
}

// What the form's draft is kept under on this device. A draft is for the order that follows the
// customer's last, so once that's placed, even from another device, the form starts afresh.
// Changing this text would lose the drafts that people have now.
fn draft_name(last_order: Int?) -> Text { "checkout after {last_order else 0}" }

table explain(sending: Sending) -> Str {
  :as_made  => "Each parcel takes whatever is ready."
  :together => "One parcel, once every cast is made."
}
