// Random lives of a bone. After each step the line is checked against the brief, by counting what
// has happened here, and against the plain version in plain.tests.
import random
import /share/bone { Quality }
import /share/mold_limits { Limits }
import ../samples { sample_pour }
import ./line { Cast, Line, Place }
import ./mold { Outcome }
import ./plain { Plain, Ticket }

pub type Few = Int where 0 <= it <= 3

pub type Step =
  | order(Quality, Few)
  | order_both(study: Few, display: Few)
  | add_mold(extra_soft: Few, sharp: Few, saves_sharp: Bool)
  | pour(mold: Few, Outcome)
  | revise(mold: Few, extra_soft: Few, sharp: Few, saves_sharp: Bool, is_retired: Bool)
  | cancel(order: Few)
  | cancel_item(order: Few, Quality)
  | send(order: Few)
  | write_off(mold: Few, number: Few)
  | mark(nth_newest: Few, is_urgent: Bool)

// The numbers that a step gives a mold. It always has a soft cast, so any three make a valid mold.
pub fn small_mold(extra_soft: Few, sharp: Few, saves_sharp: Bool) -> Limits {
  Limits { expected: sharp + 1 + extra_soft, sharp, saves_sharp }
}

type Steps = List<Step> where it.size <= 100  // The plain version is too slow for many more.

// `open` has what each open order is owed of each quality, and `good` each good cast that's still
// on the site.
data World {
  line: Line = Line(),
  plain: Plain = Plain {},
  open: Map<Int, Map<Quality, Int>> = Map(),
  good: List<Cast> = [],
  next_order: Int = 1,
}

test "no run of orders, pours and second thoughts breaks the brief" (steps: Steps) {
  live_through(steps)
}

// Generated lists are mostly too short for a mold to fill up and then wear.
test "nor does a long and busy one" (seed: u32) { live_through(busy_life(seed, 74)) }

// Those lives' molds are small, and seldom have a sharp cast to spare for an urgent display order.
test "nor does a roomy mold with several urgent orders" (seed: u32) {
  var rng = random.new(seed), world = World {}
  roomy = Limits { expected: 16, sharp: 4 + rng.below(10), saves_sharp: rng.below(4) == 0 }
  world.line.add_mold(roomy)
  world.plain.add_mold(roomy)
  for _ in 0..30 {
    take_step(edit world, match rng.below(10) {
      0..=2 => :order(Quality.all[rng.below(2)], rng.below(3))
      3 => :order_both(rng.below(2), rng.below(2))
      4..=7 => :mark(rng.below(4), rng.below(4) > 0)
      else => :pour(0, Outcome.all[rng.below(2)])
    })

    expect_same_as_plain(world.line, world.plain)
  }
}

pub fn busy_life(seed: u32, length: Size) -> List<Step> {
  var rng = random.new(seed), steps = List<Step>()
  for _ in 0..length {
    (a, b, c, is_heads) = (rng.below(4), rng.below(4), rng.below(4), rng.below(2) == 0)
    steps.push(match rng.below(22) {
      0..=1 => :order(:study, a)
      2..=3 => :order(:display, a)
      4 => :add_mold(a, b, is_heads)
      5..=8 => :pour(a, :good)
      9 => :pour(a, :failed)
      10..=11 => :revise(a, b, c, is_heads, rng.below(6) == 0)
      12 => :cancel(a)
      13 => :send(a)
      14 => :order_both(a, b)
      15 => :cancel_item(a, if is_heads { :study } else { :display })
      16..=18 => :mark(a, true)
      19 => :mark(a, false)
      else => :write_off(a, b)
    })
  }

  steps
}

fn live_through(steps: [Step]) {
  var world = World {}
  for step in steps {
    take_step(edit world, step)
    expect_nothing_lost(world)
    expect_nobody_waits_needlessly(world)
    expect_same_as_plain(world.line, world.plain)
  }
}

fn take_step(edit world: World, step: Step) {
  match step {
    :order(quality, extra) => place_order(edit world, [(quality, extra + 1)])
    :order_both(study, display) =>
      place_order(edit world, [(:study, study + 1), (:display, display + 1)])
    :add_mold(extra_soft, sharp, saves_sharp) => {
      world.line.add_mold(small_mold(extra_soft, sharp, saves_sharp))
      world.plain.add_mold(small_mold(extra_soft, sharp, saves_sharp))
    }
    :pour(mold, outcome) => record_pour(edit world, mold, outcome)
    :revise(mold, extra_soft, sharp, saves_sharp, is_retired) => if mold < world.line.molds.size {
      revise(edit world, mold, small_mold(extra_soft, sharp, saves_sharp), is_retired)
    }
    :cancel(nth) => if world.open.keys().get(nth) is some(order) {
      world.line.cancel_items(order, Quality.all)
      world.plain.cancel_items(order, Quality.all)
      _ = world.open.swap_remove(order)
    }
    :cancel_item(nth, quality) => if world.open.keys().get(nth) is some(order) {
      world.line.cancel_items(order, [quality])
      world.plain.cancel_items(order, [quality])
      _ = world.open[order].swap_remove(quality)
    }
    :send(nth) => if world.open.keys().get(nth) is some(order) {
      for quality in world.open[order].keys() { send_item(edit world, order, quality) }
    }
    :write_off(mold, number) => {
      cast = Cast { mold, number }
      expect world.line.write_off(cast) == world.good.has(cast)
      expect world.plain.write_off(cast) == world.good.has(cast)
      world.good.retain(other => other != cast)
    }
    :mark(nth, is_urgent) => if world.open.keys().sorted().reversed().get(nth) is some(order) {
      world.line.set_urgent(order, is_urgent)
      world.plain.mark(order, is_urgent)
    }
  }
}

fn place_order(edit world: World, items: [(Quality, Size)]) {
  order = world.next_order
  world.next_order += 1
  for (quality, quantity) in items {
    available = world.plain.available(quality)
    world.line.add_item(order, quality, quantity)
    world.plain.add_item(order, quality, quantity)
    world.open.get_or_insert(order, Map())[quality] = quantity

    accepted = world.line.places_of(order, quality).count(place => place is not :waiting)
    expect accepted == min(quantity, available)
  }
}

fn record_pour(edit world: World, mold: Size, outcome: Outcome) {
  expect world.line.molds_in_use().has(mold) == world.plain.can_pour(mold)
  if not world.plain.can_pour(mold) { return }
  before = copy world.line
  cast = Cast { mold, number: before.molds[mold].pours.size + 1 }
  world.line.record(mold, sample_pour(outcome))
  world.plain.pour(mold, outcome)

  pushed_off = before.requests.count((id, was) => {
    was.place == :booked(mold)
      and world.line.requests[id].place is not :made(_)
      and world.line.requests[id].place != was.place
  })

  warned_of = if outcome is :failed { before.at_risk(mold) } else { none }
  expect pushed_off <= if warned_of is none { 0 } else { 1 }
  if warned_of is some(id) { expect world.line.requests[id].place != :booked(mold) }

  if outcome is :good {
    world.good.push(cast)
    if before.sequence(mold).first()?.request_id is some(id) {
      expect world.line.requests[id].place == :made(cast)
    }
  }
}

fn revise(edit world: World, mold: Size, new_limits: Limits, is_retired: Bool) {
  if world.plain.revise(mold, new_limits, is_retired) {
    expect world.line.revise(mold, new_limits, is_retired) succeeds
  } else {
    expect world.line.revise(mold, new_limits, is_retired) fails _
  }
}

fn send_item(edit world: World, order: Int, quality: Quality) {
  ready = world.line.places_of(order, quality).count(place => place is :made(_))
  casts = world.line.send_item(order, quality)
  expect casts.size == ready and casts == world.plain.send_item(order, quality)
  world.open[order][quality] -= ready
  world.good.retain(cast => not casts.has(cast))
}

// Each open order has all its requests, and each good cast is in exactly one place.
fn expect_nothing_lost(world: World) {
  expect world.line.requests.size == world.open.values().sum(items => items.values().sum())
  for order, items in world.open {
    for quality, quantity in items { expect world.line.owed_to(order, quality) == quantity }
  }

  var held = copy world.line.drawer
  for _, request in world.line.requests {
    if request.place is :made(cast) { held.push(cast) }
  }

  expect held.size == world.good.size and world.good.all(cast => held.has(cast))
}

fn expect_nobody_waits_needlessly(world: World) {
  for quality in Quality.all {
    available = world.plain.available(quality)
    expect world.line.available(quality) == available
    expect available == 0 or world.line.waiting(quality).is_empty()
  }
}

// Everyone has the same place, and each cast that's booked or waiting has the same number.
fn expect_same_as_plain(line: Line, plain: Plain) {
  expect line.requests.map((_, it) => Ticket {
    order: it.order,
    quality: it.quality,
    place: it.place,
  }) == plain.tickets

  expect line.drawer == plain.drawer

  for quality in Quality.all {
    waiting =
      plain.oldest_first(quality).map(at => plain.tickets[at]).filter(it => it.place is :waiting)
    expect line.waiting(quality).map(it => it.order) == waiting.map(it => it.order)
  }

  ids = line.requests.keys()
  for mold in 0..line.molds.size {
    numbers = line.sequence(mold).filter_map(slot => slot.request_id.map(id => (id, slot.number)))
    expect numbers == plain.deal(mold).map(((at, number)) => (ids[at], number))
  }
}
