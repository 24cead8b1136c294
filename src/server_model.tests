// Random lives of two bones, played through the real server. After each step, what each person is
// shown has to match the plain version in casting/plain.tests, and the plain orders here.
import calls { Edit, Seen }
import random
import test_tabs { css }
import server/scenarios { TestClient, kill, start }
import ../share/bone { Dollars, Quality }
import ../share/ordering { Checkout, Stage }
import ./account { joined, signed_in }
import ./basket
import ./bench
import ./casting/line { Cast }
import ./casting/model { Step, busy_life, small_mold }
import ./casting/mold { Outcome }
import ./casting/plain { Plain }
import ./helpers { add_bone, available, cancel, canceling, fill, placing, pour_next, sending }
import ./main { play }
import ./molds { Effects, Setup }
import ./orders
import ./pours
import ./samples { delivery }
import ./tracking { Progress }

// `bone` is a position in the site's bones.
data PlainItem {
  bone: Size,
  quality: Quality,
  quantity: Size,
  sent: List<Cast> = [],
  is_canceled: Bool = false,
}

fn PlainItem.is_open(self) -> Bool { not @is_canceled and @sent.size < @quantity }

data PlainOrder { number: Int, items: List<PlainItem>, is_together: Bool, is_urgent: Bool = false }

const bone_names = ["Skull", "Jaw"]

data Site {
  admin: TestClient,
  customers: List<TestClient>,
  bones: List<Text>,
  plains: List<Plain> = [Plain {}, Plain {}],
  orders: List<PlainOrder> = [],
}

fn Site.new() -> Site {
  admin = signed_in("admin")
  Site {
    admin: copy admin,
    customers: [joined("ann"), joined("bo")],
    bones: bone_names.map(name => add_bone(admin, name)),
  }
}

fn Site.customer(self, order: PlainOrder) -> read TestClient { @customers[order.number % 2] }

test "everyone is shown what the plain version works out" (seed: u32) with scenarios, test_tabs {
  set_time_limit(5m)
  play(() => {
    var site = Site()
    var rng = random.new(seed +% 1)
    for bone in 0..2 {
      site.take_step(:add_mold(2, 2, rng.below(2) == 0), bone, edit rng)
    }

    // Most steps go to the first bone, so that its molds fill up and wear.
    for step in busy_life(seed, 39) {
      site.take_step(step, Int(rng.below(4) == 0), edit rng)
      if rng.below(12) == 0 and not site.orders.is_empty() {
        site.switch(rng.below(site.orders.size))
      }

      site.expect_all_is_shown()
    }

    kill()
    start([])
    site.expect_all_is_shown()
    site.expect_parcels_are_listed()
  })
}

// Those lives seldom release a mold while the drawer has its casts and a display order wants them.
test "releasing a mold does what the preparator was shown, whatever else is revised" (seed: u32)
    with scenarios {
  play(() => {
    var site = Site(), rng = random.new(seed)
    for mold in 0..2 {
      site.take_step(:add_mold(rng.below(4), 3, true), 0, edit rng)
      for _ in 0..rng.below(5) { site.take_step(:pour(mold, :good), 0, edit rng) }
    }

    for mold in 0..2 {
      site.take_step(:order_both(0, rng.below(4)), 0, edit rng)
      site.take_step(:revise(mold, rng.below(4), 3, false, rng.below(3) == 0), 0, edit rng)
      site.expect_all_is_shown()
    }
  })
}

test "\"Pour next\" is in the plain version's sequence, and a mark never drops a mold" (seed: u32)
    with scenarios, test_tabs {
  set_time_limit(5m)
  play(() => {
    var site = Site(), rng = random.new(seed)
    for at in 0..4 {
      site.take_step(:add_mold(rng.below(4), rng.below(4), rng.below(3) == 0), at % 2, edit rng)
    }

    for _ in 0..5 {
      site.take_step(:order(Quality.all[rng.below(2)], rng.below(2)), rng.below(2), edit rng)
    }

    site.take_step(:pour(rng.below(2), :good), rng.below(2), edit rng)
    tab = site.admin.open_tab("/bench")
    for _ in 0..6 {
      (at, before) = (rng.below(site.orders.size), pour_next(tab))
      site.mark(at, not site.orders[at].is_urgent)
      tab.click("Bench")
      if site.orders[at].is_urgent {
        site.expect_no_mold_dropped(site.orders[at].number, before, pour_next(tab))
      }

      expect pour_next(tab) == site.molds_to_pour().map(mold => mold.heading)
    }
  })
}

// ## Steps

fn Site.take_step(edit self, step: Step, bone: Size, edit rng: random.Rng) {
  molds = @plains[bone].molds.size
  match step {
    :order(quality, extra) => @place([PlainItem { bone, quality, quantity: extra + 1 }], edit rng)
    :order_both(study, display) => @place(
      [
        PlainItem { bone, quality: :display, quantity: display + 1 },
        PlainItem { bone, quality: :study, quantity: study + 1 },
      ],
      edit rng,
    )
    :add_mold(extra_soft, sharp, saves_sharp) => {
      @admin.send(Server.molds.add(@bones[bone], small_mold(extra_soft, sharp, saves_sharp)))
      @plains[bone].add_mold(small_mold(extra_soft, sharp, saves_sharp))
    }
    :pour(mold, outcome) => @pour(bone, mold % molds, outcome)
    :revise(mold, extra_soft, sharp, saves_sharp, is_retired) => @revise(bone, mold % molds, Setup {
      limits: small_mold(extra_soft, sharp, saves_sharp),
      is_retired,
    })
    :cancel(nth) => if @open_orders().get(nth) is some(at) { @cancel(at) }
    :cancel_item(nth, _) => if @open_orders().get(nth) is some(at) {
      @cancel_item(at, rng.below(@orders[at].items.size))
    }
    :send(nth) => if @open_orders().get(nth) is some(at) { @send(at) }
    :write_off(mold, number) => {
      reply = @admin.post_call(Server.molds.write_off(@bones[bone], mold, number))
      expect_answer(reply.status(), is_accepted: @plains[bone].write_off(Cast { mold, number }))
    }
    :mark(nth, is_urgent) => if nth < @orders.size { @mark(@orders.size - 1 - nth, is_urgent) }
  }
}

// A rule that stopped the mutation would give 500, which isn't a refusal.
fn expect_answer(status: Int, is_accepted: Bool) {
  expect status == if is_accepted { 200 } else { 400 }
}

// Their positions in `orders`.
fn Site.open_orders(self) -> List<Int> {
  List.filled_by(@orders.size, at => at).filter(at => @orders[at].items.any(it => it.is_open()))
}

// Half of the orders have an item of the other bone too. The basket has to say just what will wait.
fn Site.place(edit self, take items: List<PlainItem>, edit rng: random.Rng) {
  if rng.below(2) == 0 {
    items.push(PlainItem {
      bone: 1 - items[0].bone,
      quality: Quality.all[rng.below(2)],
      quantity: 1,
    })
  }

  order = PlainOrder { number: 1001 + @orders.size, items, is_together: rng.below(2) == 0 }
  for quality in [Quality.study, :display] {
    for item in order.items {
      if item.quality == quality {
        @plains[item.bone].add_item(order.number, quality, item.quantity)
      }
    }
  }

  customer = @customer(order)
  fill(customer, order.items.map(it => (copy @bones[it.bone], it.quality, Int(it.quantity))))
  expect customer.send(Server.basket.mine()).items.map(it => it.waiting)
    == order.items.map(item => @casts_of(order, item).count(cast => cast is :waiting(_)))

  checkout = Checkout {
    ..delivery(),
    sending: if order.is_together { :together } else { :as_made },
  }

  expect customer.send(placing(customer, checkout: checkout)) == order.number
  @orders.push(order)
}

fn Site.pour(edit self, bone: Size, mold: Size, outcome: Outcome) {
  next = @admin.send(Server.bench.station(@bones[bone])).molds[mold].next
  expect (next is not none) == @plains[bone].can_pour(mold)
  shown = next else return

  number = @plains[bone].molds[mold].poured + 1
  first = @plains[bone].deal(mold).first_where(it => it.1 == number)
  expect shown.number == number
    and shown.tag?.order == first.map(it => @plains[bone].tickets[it.0].order)
  @admin.send(Server.pours.record(Seen.of(shown), outcome, ""))
  @plains[bone].pour(mold, outcome)
}

fn Site.revise(edit self, bone: Size, mold: Size, setup: Setup) {
  was = Setup {
    limits: @plains[bone].molds[mold].limits,
    is_retired: @plains[bone].molds[mold].is_retired,
  }

  shown = @admin.send(Server.molds.effects_of(@bones[bone], mold, setup))
  change = Edit.of(was, setup)
  if shown.sharp_given > 0 {
    too_few = Effects { ..shown, sharp_given: shown.sharp_given - 1 }
    refusal = @admin.post_call(Server.molds.revise(@bones[bone], mold, too_few, change))
    expect_answer(refusal.status(), is_accepted: false)
  }

  reply = @admin.post_call(Server.molds.revise(@bones[bone], mold, shown, change))

  before = copy @plains[bone]
  expect_answer(
    reply.status(),
    is_accepted: @plains[bone].revise(mold, setup.limits, setup.is_retired),
  )
  expect shown.pushed_off == before.deal(mold).count(((at, _)) => {
    @plains[bone].tickets[at].place is not :made(_)
      and @plains[bone].tickets[at].place != :booked(mold)
  })

  expect shown.sharp_given == @plains[bone].tickets.count(ticket => {
    ticket.quality is :display
      and ticket.place is :made(cast)
      and before.drawer.has(cast)
      and cast.number <= before.molds[cast.mold].limits.sharp
  })
}

fn Site.cancel(edit self, at: Int) {
  order = copy @orders[at]
  cancel(@customer(order), order.number)
  for edit plain in @plains { plain.cancel_items(order.number, Quality.all) }
  for edit item in @orders[at].items {
    if item.is_open() { item.is_canceled = true }
  }
}

fn Site.cancel_item(edit self, at: Int, position: Size) {
  order = copy @orders[at]
  item = order.items[position]
  reply = @customer(order).post_call(canceling(@customer(order), order.number, item: position))
  expect_answer(reply.status(), is_accepted: item.is_open())
  if not item.is_open() { return }
  @plains[item.bone].cancel_items(order.number, [item.quality])
  @orders[at].items[position].is_canceled = true
}

fn Site.may_send(self, order: PlainOrder) -> Bool {
  owed = @plains.flat_map(plain => plain.tickets.filter(it => it.order == order.number))
  made = owed.count(it => it.place is :made(_))
  made > 0 and (made == owed.size or not order.is_together)
}

fn Site.send(edit self, at: Int) {
  order = copy @orders[at]
  may_go = @may_send(order)
  reply = @admin.post_call(sending(@admin, order.number))
  expect_answer(reply.status(), is_accepted: may_go)
  if not may_go { return }
  for edit item in @orders[at].items {
    item.sent += @plains[item.bone].send_item(order.number, item.quality)
  }
}

fn Site.switch(edit self, at: Int) {
  order = copy @orders[at]
  may_switch = order.is_together and @open_orders().has(at)
  reply = @customer(order).post_call(Server.orders.switch_to_as_made(order.number))
  expect_answer(reply.status(), is_accepted: may_switch)
  if may_switch { @orders[at].is_together = false }
}

fn Site.mark(edit self, at: Int, is_urgent: Bool) {
  may_mark = @orders[at].is_urgent != is_urgent and @open_orders().has(at)
  reply = @admin.post_call(Server.orders.set_urgent(@orders[at].number, is_urgent))
  expect_answer(reply.status(), is_accepted: may_mark)
  if not may_mark { return }
  @orders[at].is_urgent = is_urgent
  for edit plain in @plains { plain.mark(@orders[at].number, is_urgent) }
}

// ## What's shown

fn Site.expect_all_is_shown(self) {
  for bone, plain in @plains {
    expect available(@bones[bone]) == [plain.available(:study), plain.available(:display)]
  }

  listed = @admin.send(Server.tracking.all())
  own_lists = @customers.map(customer => customer.send(Server.tracking.mine()))
  for order in @orders {
    shown = @customer(order).send(Server.tracking.one(order.number))
    casts = order.items.map(item => @casts_of(order, item))
    expect listed.has(shown.summary) and own_lists[order.number % 2].has(shown.summary)
    expect shown.items.map(it => it.casts) == casts
    expect shown.summary.stage == stage_of(order, casts.flat_map(it => it))
    expect shown.summary.total == Dollars.units(order.items.sum(cents))
    expect (shown.sending is :together) == order.is_together
    expect shown.summary.is_urgent == (order.is_urgent and order.items.any(it => it.is_open()))
  }
}

fn Site.expect_parcels_are_listed(self) {
  ready = @orders.filter(order => @may_send(order)).sorted_by(order => not order.is_urgent)
  expect @admin.open_tab("/bench").texts(css(".parcels li a"))
    == ready.map(order => "Naracoorte High ({order.number})")
}

data MoldToPour { heading: Text, orders: List<Int>, is_study_next: Bool }

// Each urgent order in turn brings its molds. Then come the rest, in their usual sequence.
fn Site.molds_to_pour(self) -> List<MoldToPour> {
  var molds = List<MoldToPour>()
  for bone, plain in @plains {
    for at, mold in plain.molds {
      dealt = plain.deal(at)
      (first, number) = dealt.first() else continue
      molds.push(MoldToPour {
        heading: "{bone_names[bone]} · Mold {at + 1}, cast {mold.poured + 1}",
        orders: dealt.map(it => plain.tickets[it.0].order),
        is_study_next: number == mold.poured + 1 and plain.tickets[first].quality is :study,
      })
    }
  }

  var listed = List<MoldToPour>()
  for order in @orders.filter(it => it.is_urgent) {
    its_own = molds.filter(mold => mold.orders.has(order.number))
    listed += its_own.sorted_by(mold => not mold.is_study_next)
    molds.retain(mold => not its_own.has(mold))
  }

  listed + molds.sorted_by(mold => (not mold.is_study_next, mold.orders.min() else 0))
}

// Each of the order's molds is still above every other mold that it was above.
fn Site.expect_no_mold_dropped(self, order: Int, before: [Text], after: [Text]) {
  its_own = @molds_to_pour().filter(mold => mold.orders.has(order)).map(mold => mold.heading)
  for at, heading in before {
    if not its_own.has(heading) { continue }
    now_above = after[..after.find(heading) else panic("it's still listed")]
    expect before[at..].filter(other => now_above.has(other) and not its_own.has(other)) == []
  }
}

fn cents(item: PlainItem) -> Int {
  charged = if item.is_canceled { item.sent.size } else { item.quantity }
  charged * if item.quality is :study { 24_000 } else { 9_550 }
}

fn Site.casts_of(self, order: PlainOrder, item: PlainItem) -> List<Progress> {
  plain = @plains[item.bone]
  tickets = plain.oldest_first(item.quality).map(at => plain.tickets[at])
  var casts = item.sent.map(cast => Progress.sent(cast.mold, cast.number))
  for ticket in tickets {
    if ticket.order == order.number and ticket.place is :made(cast) {
      casts.push(:made(cast.mold, cast.number))
    }
  }

  for mold, plain_mold in plain.molds {
    for (at, number) in plain.deal(mold) {
      if plain.tickets[at].order == order.number and plain.tickets[at].quality == item.quality {
        casts.push(:booked(mold, number, number - plain_mold.poured - 1))
      }
    }
  }

  for ahead, ticket in tickets.filter(it => it.place is :waiting) {
    if ticket.order == order.number { casts.push(:waiting(ahead)) }
  }

  casts
}

fn stage_of(order: PlainOrder, casts: [Progress]) -> Stage {
  if order.items.all(it => it.is_canceled) { return :canceled }
  if casts.any(it => it is :waiting(_)) { return :waiting }
  if casts.any(it => it is :booked(_, _, _)) { return :booked }
  if casts.any(it => it is :made(_, _)) { :ready } else { :sent }
}
