// A customer's own orders.
import locale
import /src/tracking { OrderSummary }
import ./drawing { Drawing }
import ./layout { Shell }
import ./order_parts { StageBadge, UrgentBadge }
import ./words

view MyOrdersScreen() at "/orders" in Shell {
  live orders = await Server.tracking.mine()

  <title>"My orders"</title>
  <h1>"My orders"</h1>
  if @orders.is_empty() {
    <p class="empty">
      <span>"You haven't ordered anything yet. " <a href="/">"Browse the catalog"</a></span>
    </p>
  }
  <ul class="list">
    for order in @orders { <OrderRow order={order}/> }
  </ul>
}

view OrderRow(order: OrderSummary) {
  <li>
    if order.items.first() is some(first) {
      <span class="plate thumbnail wide-only"><Drawing shape={first.shape}/></span>
    }
    <div>
      <a href="/orders/{order.number}">{order.items.map(words.contents).join(" · ")}</a>
      <small>
        "Order {order.number} · {locale.moment_date(order.placed_at)} · {words.dollars(order.total)}"
      </small>
    </div>
    <span class="muted tally">{words.tally(order.items)}</span>
    if order.is_urgent { <UrgentBadge/> }
    <StageBadge stage={order.stage}/>
  </li>
}
