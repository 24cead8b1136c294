// Random lives of a bone, played through the real server. After each step, what each person is
// shown has to match the plain version in casting/plain.tests.
import calls { Edit, Seen }
import server/scenarios { TestClient, kill, start }
import ../share/bone { Dollars, Quality }
import ../share/ordering { Stage }
import ./account { joined, signed_in }
import ./casting/line { Cast }
import ./casting/model { Step, busy_life, limits }
import ./casting/mold { Outcome }
import ./casting/plain { Plain }
import ./catalog { add_bone }
import ./main { play }
import ./molds { Setup }
import ./orders { available, buy, seen_by }
import ./tracking { Progress }
import ./bench
import ./pours

data PlainOrder {
  number: Int,
  quality: Quality,
  quantity: Int,
  sent: List<Cast> = [],
  is_canceled: Bool = false,
}

data Site {
  admin: TestClient,
  customers: List<TestClient>,
  skull: Text,
  plain: Plain = Plain {},
  orders: List<PlainOrder> = [],
}

fn Site.customer(self, order: PlainOrder) -> read TestClient { @customers[order.number % 2] }

test "everyone is shown what the plain version works out" (seed: u32) with scenarios {
  set_time_limit(5m)
  play(() => {
    admin = signed_in("admin")
    var site = Site {
      admin: copy admin,
      customers: [joined("ann"), joined("bo")],
      skull: add_bone(admin, "Skull"),
    }

    for step in [Step.add_mold(2, 2, seed % 2 == 0)] + busy_life(seed, 24) {
      site.take_step(step)
      site.expect_all_is_shown()
    }

    kill()
    start([])
    site.expect_all_is_shown()
  })
}

// ## Steps

fn Site.take_step(edit self, step: Step) {
  match step {
    :order(quality, extra) => @place(quality, extra + 1)
    :order_both(study, display) => {
      @place(:study, study + 1)
      @place(:display, display + 1)
    }
    :add_mold(soft, sharp, saves_sharp) => {
      @admin.send(Server.molds.add(@skull, limits(soft, sharp, saves_sharp)))
      @plain.add_mold(limits(soft, sharp, saves_sharp))
    }
    :pour(mold, outcome) => @pour(mold % @plain.molds.size, outcome)
    :revise(mold, soft, sharp, saves_sharp, is_retired) => @revise(mold % @plain.molds.size, Setup {
      limits: limits(soft, sharp, saves_sharp),
      is_retired,
    })
    :cancel(nth) | :cancel_item(nth, _) => if @open_orders().get(nth) is some(at) { @cancel(at) }
    :send(nth) => if @open_orders().get(nth) is some(at) { @send(at) }
    :write_off(mold, number) => {
      reply = @admin.post_call(Server.molds.write_off(@skull, mold, number))
      expect_answer(reply.status(), is_accepted: @plain.write_off(Cast { mold, number }))
    }
  }
}

// A rule that stopped the mutation would give 500, which isn't a refusal.
fn expect_answer(status: Int, is_accepted: Bool) {
  expect status == if is_accepted { 200 } else { 400 }
}

// Their positions in `orders`.
fn Site.open_orders(self) -> List<Int> {
  List
    .filled_by(@orders.size, at => at)
    .filter(at => not @orders[at].is_canceled and @orders[at].sent.size < @orders[at].quantity)
}

fn Site.place(edit self, quality: Quality, quantity: Size) {
  order = PlainOrder { number: 1001 + @orders.size, quality, quantity }
  expect buy(@customer(order), @skull, quality, quantity) == order.number
  @plain.add_order(order.number, quality, quantity)
  @orders.push(order)
}

fn Site.pour(edit self, mold: Size, outcome: Outcome) {
  next = @admin.send(Server.bench.station(@skull)).molds[mold].next
  expect (next is not none) == @plain.can_pour(mold)
  shown = next else return

  number = @plain.molds[mold].poured + 1
  first = @plain.deal(mold).first_where(it => it.1 == number)
  expect shown.number == number and shown.tag?.order == first.map(it => @plain.tickets[it.0].order)
  @admin.send(Server.pours.record(Seen.of(shown), outcome, ""))
  @plain.pour(mold, outcome)
}

fn Site.revise(edit self, mold: Size, setup: Setup) {
  was = Setup { limits: @plain.molds[mold].limits, is_retired: @plain.molds[mold].is_retired }
  warned_of = @admin.send(Server.molds.pushed_off_by(@skull, mold, setup))
  reply = @admin.post_call(Server.molds.revise(@skull, mold, warned_of, Edit.of(was, setup)))

  booked_before = @plain.deal(mold).map(it => it.0)
  expect_answer(reply.status(), is_accepted: @plain.revise(mold, setup.limits, setup.is_retired))
  expect warned_of == booked_before.count(at => {
    @plain.tickets[at].place is not :made(_) and @plain.tickets[at].place != :booked(mold)
  })
}

fn Site.cancel(edit self, at: Int) {
  order = copy @orders[at]
  @customer(order).send(Server.orders.cancel(seen_by(@customer(order), order.number), ""))
  @plain.cancel(order.number, [order.quality])
  @orders[at].is_canceled = true
}

fn Site.send(edit self, at: Int) {
  number = @orders[at].number
  reply = @admin.post_call(Server.orders.send(seen_by(@admin, number), ""))
  parcel = @plain.send(number, @orders[at].quality)
  expect_answer(reply.status(), is_accepted: not parcel.is_empty())
  @orders[at].sent += parcel
}

// ## What's shown

fn Site.expect_all_is_shown(self) {
  expect available(@skull) == [@plain.available(:study), @plain.available(:display)]
  listed = @admin.send(Server.tracking.all())
  for order in @orders {
    shown = @customer(order).send(Server.tracking.one(order.number))
    casts = @casts_of(order)
    expect listed.has(shown.summary)
      and @customer(order).send(Server.tracking.mine()).has(shown.summary)
    expect shown.items[0].casts == casts and shown.summary.stage == stage_of(order, casts)

    charged = if order.is_canceled { order.sent.size } else { order.quantity }
    expect shown.summary.total
      == Dollars.units(charged * if order.quality is :study { 24_000 } else { 9_550 })
  }
}

fn Site.casts_of(self, order: PlainOrder) -> List<Progress> {
  var casts = order.sent.map(cast => Progress.sent(cast.mold, cast.number))
  for ticket in @plain.tickets {
    if ticket.order == order.number and ticket.place is :made(cast) {
      casts.push(:made(cast.mold, cast.number))
    }
  }

  for mold, plain_mold in @plain.molds {
    for (at, number) in @plain.deal(mold) {
      if @plain.tickets[at].order == order.number {
        casts.push(:booked(mold, number, number - plain_mold.poured - 1))
      }
    }
  }

  for ahead, ticket in @plain.tickets.filter(
    it => it.place is :waiting and it.quality == order.quality
  ) {
    if ticket.order == order.number { casts.push(:waiting(ahead)) }
  }

  casts
}

fn stage_of(order: PlainOrder, casts: [Progress]) -> Stage {
  if order.is_canceled { return :canceled }
  if casts.any(it => it is :waiting(_)) { return :waiting }
  if casts.any(it => it is :booked(_, _, _)) { return :booked }
  if casts.any(it => it is :made(_, _)) { :ready } else { :sent }
}
