// Random lives of a bone. After each step the line is checked against the brief, by counting what
// has happened here and not by the line's own arithmetic.
import /share/bone { Quality }
import /share/limits { Limits }
import ./line { Cast, Line, Place }
import ./mold { Outcome, pour }

type Few = Int where 0 <= it <= 3

type Step =
  | order(Quality, Few)
  | add_mold(soft: Few, sharp: Few, saves_sharp: Bool)
  | pour(mold: Few, Outcome)
  | revise(mold: Few, soft: Few, sharp: Few, saves_sharp: Bool, is_retired: Bool)
  | cancel(order: Few)
  | send(order: Few)
  | write_off(mold: Few, number: Few)

// `open` has each open order's quantity, and `good` each good cast that's still on the site.
data World {
  line: Line = Line(),
  open: Map<Int, Int> = Map(),
  good: List<Cast> = [],
  next_order: Int = 1,
}

test "no run of orders, pours and second thoughts breaks the brief" (steps: List<Step>) {
  var world = World {}
  for step in steps {
    take_step(edit world, step)
    expect_nothing_lost(world)
    expect_nobody_waits_needlessly(world.line)
  }
}

fn take_step(edit world: World, step: Step) {
  match step {
    :order(quality, extra) => place_order(edit world, quality, extra + 1)
    :add_mold(soft, sharp, saves_sharp) => world.line.add_mold(limits(soft, sharp, saves_sharp))
    :pour(mold, outcome) => record_pour(edit world, mold, outcome)
    :revise(mold, soft, sharp, saves_sharp, is_retired) => if mold < world.line.molds.size {
      world.line.revise(mold, limits(soft, sharp, saves_sharp), is_retired) catch _ {}
    }
    :cancel(nth) => if world.open.keys().get(nth) is some(order) {
      world.line.cancel(order)
      _ = world.open.swap_remove(order)
    }
    :send(nth) => if world.open.keys().get(nth) is some(order) { send_order(edit world, order) }
    :write_off(mold, number) => {
      cast = Cast { mold, number }
      expect world.line.write_off(cast) == world.good.has(cast)
      world.good.retain(other => other != cast)
    }
  }
}

fn limits(soft: Few, sharp: Few, saves_sharp: Bool) -> Limits {
  Limits { expected: sharp + soft + 1, sharp, saves_sharp }
}

fn place_order(edit world: World, quality: Quality, quantity: Size) {
  (order, available) = (world.next_order, world.line.available(quality))
  world.line.add_order(order, quality, quantity)
  world.open[order] = quantity
  world.next_order += 1

  accepted = world.line.places_of(order).count(place => place is not :waiting)
  expect accepted == min(quantity, available)
}

fn record_pour(edit world: World, mold: Size, outcome: Outcome) {
  if (world.line.molds.get(mold)?.left() else 0) == 0 { return }
  before = copy world.line
  cast = Cast { mold, number: before.molds[mold].pours.size + 1 }
  world.line.record(mold, pour(outcome))

  pushed_off = before.requests.count((id, was) => {
    was.place == :booked(mold)
      and world.line.requests[id].place is not :made(_)
      and world.line.requests[id].place != was.place
  })

  warned_of = if outcome is :failed { before.at_risk(mold) } else { none }
  expect pushed_off <= if warned_of is none { 0 } else { 1 }
  if warned_of is some(id) { expect world.line.requests[id].place != :booked(mold) }

  if outcome is :good {
    world.good.push(cast)
    if before.sequence(mold).first()?.request_id is some(id) {
      expect world.line.requests[id].place == :made(cast)
    }
  }
}

fn send_order(edit world: World, order: Int) {
  ready = world.line.places_of(order).count(place => place is :made(_))
  casts = world.line.send(order)
  expect casts.size == ready
  world.open[order] -= ready
  world.good.retain(cast => not casts.has(cast))
}

// Each open order has all its requests, and each good cast is in exactly one place.
fn expect_nothing_lost(world: World) {
  expect world.line.requests.size == world.open.values().sum()
  for order, quantity in world.open { expect world.line.places_of(order).size == quantity }

  var held = copy world.line.drawer
  for _, request in world.line.requests {
    if request.place is :made(cast) { held.push(cast) }
  }

  expect held.size == world.good.size and world.good.all(cast => held.has(cast))
}

fn expect_nobody_waits_needlessly(line: Line) {
  for _, request in line.requests {
    if request.place is :waiting { expect line.available(request.quality) == 0 }
  }
}
