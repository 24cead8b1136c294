// The buttons that send an order's casts and cancel it or an item. Each dialog shows all that its
// decision depends on, so only a change after it opens has to stop the person.
import calls
import icons { Icon }
import widgets/dialog
import /src/orders
import /src/tracking { Standing }
import ./layout { Field }
import ./words

type Asking = send | cancel

pub view OrderActions(standing: Standing, is_staff: Bool, is_held_up: Bool) {
  var asking: Asking? = none

  <button on.click={@asking = :cancel}>"Cancel order"</button>
  if is_staff and not is_held_up and not standing.made.is_empty() {
    <button class="primary" on.click={@asking = :send}>
      <Icon name={icons.truck}/>"Send {words.casts(standing.made.size)}"
    </button>
  }
  if @asking == :send {
    <SendDialog standing={standing} on.close={@asking = none}/>
  }
  if @asking == :cancel {
    <CancelDialog
      what="order {standing.number}"
      standing={standing}
      is_staff={is_staff}
      on.close={@asking = none}
    />
  }
}

pub view SwitchButton(number: Int) {
  <button
    class="small"
    on.click={
      detail = "It can't be switched back to being sent together."
      if await dialog.confirm(
        "Send this order's casts as they're made?",
        detail,
        accept: "Switch",
      ) {
        await Server.orders.switch_to_as_made(number)
      }
    }
  >
    "Send as they're made instead"
  </button>
}

pub view CancelItemButton(name: Str, standing: Standing, is_staff: Bool) {
  var is_asking = false

  <button class="ghost small" aria-label="Cancel {name}" on.click={@is_asking = true}>
    "Cancel item"
  </button>
  if @is_asking {
    <CancelDialog
      what={name}
      standing={standing}
      is_staff={is_staff}
      on.close={@is_asking = false}
    />
  }
}

view SendDialog(standing: Standing, on.close) {
  live decision = calls.deciding_on(standing)

  <dialog.Dialog aria-label="Send casts" on.close={on.close()}>
    <h2>"Pack these for order {standing.number}"</h2>
    <form
      on.submit={
        await Server.orders.send(@decision.seen, form)
        await on.close()
      }
    >
      <ul class="packing">
        for made in standing.made key (made.item.bone_id, made.cast.mold, made.cast.number) {
          <li>{words.cast(made.cast.mold, made.cast.number)}</li>
        }
      </ul>
      <Field label="Note for the customer (optional)" name="note" placeholder="Tracking number"/>
      <footer>
        <button type="button" on.click={on.close()}>"Not yet"</button>
        <button class="primary">"Mark as sent"</button>
      </footer>
    </form>
  </dialog.Dialog>
}

view CancelDialog(what: Str, standing: Standing, is_staff: Bool, on.close) {
  live decision = calls.deciding_on(standing)

  <dialog.Dialog aria-label="Cancel {what}?" on.close={on.close()}>
    <h2>"Cancel {what}?"</h2>
    <form
      on.submit={
        await Server.orders.cancel(@decision.seen, form)
        await on.close()
      }
    >
      <p>
        "Whatever hasn't been sent will be offered to other orders"
        if not standing.made.is_empty() {
          ", including {words.casts(standing.made.size)} already made"
        }
        ". This can't be undone."
      </p>
      if standing.sent > 0 {
        <p>"The total still includes {words.casts(standing.sent)} already sent."</p>
      }
      <Field
        label={if is_staff { "Reason, for the customer" } else { "Reason (optional)" }}
        name="reason"
      />
      <footer>
        <button type="button" on.click={on.close()}>"Keep it"</button>
        <button class="danger">"Cancel it"</button>
      </footer>
    </form>
  </dialog.Dialog>
}
