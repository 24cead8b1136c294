// One order, for its customer or for staff.
import locale
import /src/tracking { OrderDetails, Progress }
import ./layout { Shell }
import ./order_parts { StageBadge }
import ./strip { Legend, MoldStrip }
import ./words

view OrderScreen(number: Int) at "/orders/{number}" in Shell {
  live details = await Server.tracking.one(number)
  live order = @details.summary

  <title>"Order {number}"</title>
  <header>
    <hgroup>
      <h1>"Order {number} " <StageBadge stage={@order.stage}/></h1>
      <p><a href="/bones/{@order.bone_id}">{words.contents(@order)}</a></p>
    </hgroup>
  </header>
  <div class="two-columns">
    <div class="stack">
      if not @details.casts.is_empty() { <Casts details={@details}/> }
    </div>
    <Facts details={@details}/>
  </div>
}

view Casts(details: OrderDetails) {
  <h2>"Casts"</h2>
  <ul class="list casts">
    for i, cast in details.casts key i { <CastRow cast={cast}/> }
  </ul>
  if details.molds.is_empty() { return }
  for strip in details.molds {
    <p>
      <b>{words.mold(strip.mold)}</b><span class="muted">" · This order's casts are ringed"</span>
    </p>
    <MoldStrip strip={strip} marks_orders={true}/>
  }
  <Legend/>
  <p class="muted">
    "A cast's number can move as study orders go ahead of it. It only loses its place if a pour fails or the mold wears early."
  </p>
}

view CastRow(cast: Progress) {
  <li>
    match cast {
      :sent(mold, number) => {
        <div>{words.cast(mold, number)}</div>
        <span class="status success">"Sent"</span>
      }
      :made(mold, number) => {
        <div>{words.cast(mold, number)}</div>
        <span class="status success">"Made"</span>
      }
      :booked(mold, number, ahead) => {
        <div>{words.cast(mold, number)}</div>
        <span class="status">
          if ahead == 0 {
            "Next to be poured"
          } else {
            "{ahead.with_noun("pour", "pours")} ahead of it"
          }
        </span>
      }
      :waiting(ahead) => {
        <div>"Waiting for a new mold"</div>
        <span class="status warning">"Number {ahead + 1} in line"</span>
      }
    }
  </li>
}

view Facts(details: OrderDetails) {
  order = details.summary

  <dl class="card facts">
    <dt>"Total"</dt>
    <dd>
      "{order.quantity} × {words.dollars(details.unit_price)} = "
      <b>{words.dollars(order.total)}</b>
    </dd>
    <dt>"Ordered"</dt>
    <dd>"{locale.moment_date(order.placed_at)}, by {order.customer}"</dd>
    <dt>"Deliver to"</dt>
    <dd class="prose">"{order.institution}\n{details.address}"</dd>
    if not details.note.is_blank() {
      <dt>"Purpose"</dt>
      <dd class="prose">{details.note}</dd>
    }
  </dl>
}
