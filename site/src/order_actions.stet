// The buttons that mark an order, send its casts and cancel it or an item. Each dialog shows all
// that its decision depends on, so only a change after it opens has to stop the person.
import calls
import icons { Icon }
import page { Window }
import widgets/dialog
import /share/item_words
import /share/text_direction { isolate }
import /src/orders
import /src/tracking { OrderDetails, Standing }
import ./layout { Field }
import ./words

type Asking = send | cancel

pub view OrderActions(details: OrderDetails, is_staff: Bool, is_held_up: Bool) {
  var asking: Asking? = none

  standing = details.standing

  if is_staff {
    is_urgent = details.summary.is_urgent
    <button on.click={await Server.orders.set_urgent(standing.number, not is_urgent)}>
      if is_urgent { "Take off urgent mark" } else { "Mark as urgent" }
    </button>
  }
  <button on.click={@asking = :cancel}>"Cancel order"</button>
  if is_staff and not is_held_up and not standing.made.is_empty() {
    <button class="primary" on.click={@asking = :send}>
      <Icon name={icons.truck}/>"Send {item_words.casts(standing.made.size)}"
    </button>
  }
  if @asking == :send {
    <SendDialog details={details} on.close={@asking = none}/>
  }
  if @asking == :cancel {
    <CancelDialog
      what="order {standing.number}"
      standing={standing}
      is_staff={is_staff}
      on.close={@asking = none}
    />
  }
}

pub view SwitchButton(number: Int) {
  <button
    class="small"
    on.click={
      detail = "It can't be switched back to being sent together."
      if await dialog.confirm(
        "Send this order's casts as they're made?",
        detail,
        accept: "Switch",
      ) {
        await Server.orders.switch_to_as_made(number)
      }
    }
  >
    "Send as they're made instead"
  </button>
}

pub view CancelItemButton(name: Str, standing: Standing, is_staff: Bool) {
  var is_asking = false

  <button class="ghost small" aria-label="Cancel {name}" on.click={@is_asking = true}>
    "Cancel item"
  </button>
  if @is_asking {
    <CancelDialog
      what={name}
      standing={standing}
      is_staff={is_staff}
      on.close={@is_asking = false}
    />
  }
}

// An open dialog is printed in place of the page. So the slip is the very list that's decided on,
// and a cast that's made after it's printed stops the parcel.
view SendDialog(details: OrderDetails, on.close) {
  live decision = calls.deciding_on(details.standing)

  <dialog.Dialog aria-label="Send casts" on.close={on.close()}>
    <PackingSlip details={details}/>
    <form
      class="unprinted"
      on.submit={
        await Server.orders.send(@decision.seen, form)
        await on.close()
      }
    >
      <Field label="Note for the customer (optional)" name="note" placeholder="Tracking number"/>
      <footer>
        <button type="button" on.click={on.close()}>"Not yet"</button>
        <button type="button" on.click={Window.print()}>
          <Icon name={icons.printer}/>"Print slip"
        </button>
        <button class="primary">"Mark as sent"</button>
      </footer>
    </form>
  </dialog.Dialog>
}

view PackingSlip(details: OrderDetails) {
  order = details.summary

  <h2>"Packing slip for order {order.number}"</h2>
  <p class="prose address">"{isolate(order.institution)}\n{isolate(details.address)}"</p>
  <ol class="packing">
    for item in details.items key item.summary.item {
      for made in item.standing.made key (made.cast.mold, made.cast.number) {
        <li>"{words.item_name(item.summary)} · {words.cast(made.cast.mold, made.cast.number)}"</li>
      }
    }
  </ol>
}

view CancelDialog(what: Str, standing: Standing, is_staff: Bool, on.close) {
  live decision = calls.deciding_on(standing)

  <dialog.Dialog aria-label="Cancel {what}?" on.close={on.close()}>
    <h2>"Cancel {what}?"</h2>
    <form
      on.submit={
        await Server.orders.cancel(@decision.seen, form)
        await on.close()
      }
    >
      <p>
        "Whatever hasn't been sent will be offered to other orders"
        if not standing.made.is_empty() {
          ", including {item_words.casts(standing.made.size)} already made"
        }
        ". This can't be undone."
      </p>
      if standing.sent > 0 {
        <p>"The total still includes {item_words.casts(standing.sent)} already sent."</p>
      }
      <Field
        label={if is_staff { "Reason, for the customer" } else { "Reason (optional)" }}
        name="reason"
      />
      <footer>
        <button type="button" on.click={on.close()}>"Keep it"</button>
        <button class="danger">"Cancel it"</button>
      </footer>
    </form>
  </dialog.Dialog>
}
