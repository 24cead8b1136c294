// One order, for its customer or for staff.
import locale
import /share/ordering
import /share/text_direction { isolate }
import /src/account
import /src/order { Event }
import /src/strips { Strip }
import /src/tracking { ItemDetails, ItemSummary, OrderDetails, Progress }
import ./bench/write_off_button { WriteOffButton }
import ./layout { Shell }
import ./order_actions { CancelItemButton, OrderActions, SwitchButton }
import ./order_parts { StageBadge, UrgentBadge }
import ./strip { Legend, MoldStrip }
import ./words

view OrderScreen(number: Int) at "/orders/{number}" in Shell {
  live details = await Server.tracking.one(number)
  live me = await Server.account.me()
  live order = @details.summary
  live is_held_up = ordering.is_held_up(@details.sending, @order.items.sum(unmade))

  <title>"Order {number}"</title>
  <header>
    <h1>
      "Order {number} " <StageBadge stage={@order.stage}/>
      if @order.is_urgent { " " <UrgentBadge/> }
    </h1>
    if @order.stage is not :sent | :canceled {
      <OrderActions details={@details} is_staff={@me.is_staff} is_held_up={@is_held_up}/>
    }
  </header>
  if @is_held_up { <Holdups items={@order.items}/> }
  <div class="two-columns">
    <div class="stack">
      for item in @details.items key item.summary.item {
        <ItemCard details={item} is_staff={@me.is_staff} is_only_item={@details.items.size == 1}/>
      }
    </div>
    <div class="stack"><Facts details={@details}/><History events={@details.history}/></div>
  </div>
}

fn unmade(item: ItemSummary) -> Int { item.booked + item.waiting }

view Holdups(items: List<ItemSummary>) {
  <div class="alert warning holdups">
    <div>
      "This order is to be sent together, and is held up by:"
      <ul>
        for item in items if unmade(item) > 0 {
          <li>"{words.item_name(item)}: {words.tally([ItemSummary { ..item, made: 0 }])}"</li>
        }
      </ul>
    </div>
  </div>
}

// An order may have 300 casts, so an item only lists its own when it's asked to.
view ItemCard(details: ItemDetails, is_staff: Bool, is_only_item: Bool) {
  var shows_casts = false
  live item = details.summary

  <article class="card stack item" aria-label={words.item_name(@item)}>
    <div class="row">
      <h2 class="grow">
        if is_staff {
          <a href="/bench/bones/{@item.item.bone_id}">{words.contents(@item)}</a>
        } else {
          <a href="/bones/{@item.item.bone_id}">{words.contents(@item)}</a>
        }
      </h2>
      if @item.stage is :canceled { <span class="badge">"Canceled"</span> }
      <span class="number price">
        "{@item.charged} × {words.dollars(@item.unit_price)} = {words.dollars(@item.total)}"
      </span>
    </div>
    <div class="row">
      <span class="grow tally">
        "{@item.sent} sent, {@item.made} made, {@item.booked} booked, {@item.waiting} waiting"
      </span>
      if not is_only_item and @item.stage is not :sent | :canceled {
        <CancelItemButton
          name={words.item_name(@item)}
          standing={details.standing}
          is_staff={is_staff}
        />
      }
      if not details.casts.is_empty() {
        <button
          class="ghost small"
          aria-label="Casts of {words.item_name(@item)}"
          aria-expanded={@shows_casts}
          on.click={@shows_casts = not @shows_casts}
        >
          if @shows_casts { "Hide casts" } else { "Show casts" }
        </button>
      }
    </div>
    if @shows_casts {
      if not details.molds.is_empty() { <Molds strips={details.molds}/> }
      <Casts details={details} is_staff={is_staff}/>
    }
  </article>
}

view Casts(details: ItemDetails, is_staff: Bool) {
  <ul class="list casts">
    for i, cast in details.casts key i {
      <li>
        <CastProgress cast={cast}/>
        if is_staff and cast is :made(mold, number) {
          <WriteOffButton
            key={(mold, number)}
            bone_id={details.summary.item.bone_id}
            mold={mold}
            number={number}
          />
        }
      </li>
    }
  </ul>
}

view Molds(strips: List<Strip>) {
  for strip in strips {
    <p>
      <b>{words.mold(strip.mold)}</b>
      <span class="muted">" · The ringed casts are booked for this item"</span>
    </p>
    <MoldStrip strip={strip} marks_orders={true}/>
  }
  <Legend/>
  <p class="muted">
    "A cast's number can move as other orders go ahead of it. It only loses its place if a pour fails or the mold wears early."
  </p>
}

view CastProgress(cast: Progress) {
  match cast {
    :sent(mold, number) => {
      <div>{words.cast(mold, number)}</div>
      <span class="status success">"Sent"</span>
    }
    :made(mold, number) => {
      <div>{words.cast(mold, number)}</div>
      <span class="status success">"Made"</span>
    }
    :booked(mold, number, ahead) => {
      <div>{words.cast(mold, number)}</div>
      <span class="status">
        if ahead == 0 {
          "Next to be poured"
        } else {
          "{ahead.with_noun("pour", "pours")} ahead of it"
        }
      </span>
    }
    :waiting(ahead) => {
      <div>"Waiting for a new mold"</div>
      <span class="status warning">"Number {ahead + 1} in line"</span>
    }
  }
}

view History(events: List<Event>) {
  <h2>"History"</h2>
  <ol class="history">
    for i, entry in events key i {
      <li class.setback={entry.happening.is_setback()}>
        <span class="prose">{entry.happening.describe(entry.mentions)}</span>
        <small class="muted">{locale.date_time(entry.at)}</small>
      </li>
    }
  </ol>
}

view Facts(details: OrderDetails) {
  order = details.summary

  <dl class="card facts">
    <dt>"Total"</dt>
    <dd class="total"><b>{words.dollars(order.total)}</b></dd>
    <dt>"Ordered"</dt>
    <dd>"{locale.moment_date(order.placed_at)}, by {isolate(order.customer)}"</dd>
    <dt>"Email"</dt>
    <dd class="prose">{isolate(details.email)}</dd>
    <dt>"Deliver to"</dt>
    <dd class="prose">"{isolate(order.institution)}\n{isolate(details.address)}"</dd>
    <dt>"Sending"</dt>
    <dd class="row">
      <span class="sending">{details.sending.label}</span>
      if details.sending is :together and order.stage is not :sent | :canceled {
        <SwitchButton number={order.number}/>
      }
    </dd>
    if not details.note.is_blank() {
      <dt>"Purpose"</dt>
      <dd class="prose">{isolate(details.note)}</dd>
    }
  </dl>
}
