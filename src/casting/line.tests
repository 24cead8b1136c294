import ../samples { sample_pour }
import ./mold { Outcome }

fn limits(expected: Int, sharp: Int, saves_sharp: Bool = false) -> Limits {
  Limits { expected, sharp, saves_sharp }
}

fn line_with(molds: [Limits]) -> Line {
  var line = Line()
  for mold in molds { line.add_mold(mold) }
  line
}

fn made(mold: Size, number: Size) -> Place { :made(Cast { mold, number }) }

// The places of all of the order's casts.
fn places(line: Line, order: Int) -> List<Place> {
  Quality.all.flat_map(quality => line.places_of(order, quality))
}

// Each cast's number and its order, where 0 stands for a cast that's saved.
fn plan(line: Line, mold: Size) -> List<(Int, Int)> {
  line.sequence(mold).map(slot => {
    id = slot.request_id else return (slot.number, 0)
    (slot.number, line.requests.get(id)?.order else panic("a slot's request exists"))
  })
}

// ## Booking

test "study casts past the sharp limit wait for a new mold" {
  var line = line_with([limits(10, 2)])
  line.add_item(1, :study, 3)
  expect places(line, 1) == [:booked(0), :booked(0), :waiting]
  expect line.available(:study) == 0 and line.available(:display) == 8
}

test "a study order waits if going first would push a display cast off the mold" {
  var line = line_with([limits(4, 2)])
  line.add_item(1, :display, 3)
  line.add_item(2, :study, 2)
  expect places(line, 1) == [:booked(0), :booked(0), :booked(0)]
  expect places(line, 2) == [:booked(0), :waiting]
}

test "a display order can't have the sharp casts that a mold saves" {
  var line = line_with([limits(4, 2, saves_sharp: true)])
  line.add_item(1, :display, 3)
  line.add_item(2, :study, 2)
  expect places(line, 1) == [:booked(0), :booked(0), :waiting]
  expect places(line, 2) == [:booked(0), :booked(0)]
}

test "a new mold goes to waiting study orders first, and then to the oldest" {
  var line = Line()
  line.add_item(1, :display, 1)
  line.add_item(2, :display, 2)
  line.add_item(3, :study, 2)
  line.add_mold(limits(3, 1))
  expect places(line, 1) == [:booked(0)]
  expect places(line, 2) == [:booked(0), :waiting]
  expect places(line, 3) == [:booked(0), :waiting]
}

test "an order uses the most worn mold first, and runs on to the next" {
  var line = line_with([limits(9, 5), limits(2, 1)])
  line.add_item(1, :display, 3)
  expect places(line, 1) == [:booked(1), :booked(1), :booked(0)]
}

// ## The sequence

test "study orders are poured first, and each kind in the order that it came" {
  var line = line_with([limits(10, 4)])
  line.add_item(1, :display, 2)
  line.add_item(2, :study, 1)
  line.add_item(3, :display, 1)
  line.add_item(4, :study, 1)
  expect plan(line, 0) == [(1, 2), (2, 4), (3, 1), (4, 1), (5, 3)]
}

test "saved casts stand between the study and display orders until they're claimed" {
  var line = line_with([limits(10, 3, saves_sharp: true)])
  line.add_item(1, :display, 1)
  expect plan(line, 0) == [(1, 0), (2, 0), (3, 0), (4, 1)]
  line.add_item(2, :study, 2)
  expect plan(line, 0) == [(1, 2), (2, 2), (3, 0), (4, 1)]
}

// ## Pours

test "a good pour goes to whoever is first, and nobody else's number changes" {
  var line = line_with([limits(5, 2)])
  line.add_item(1, :display, 2)
  line.add_item(2, :study, 1)
  line.record(0, sample_pour(:good))
  expect places(line, 2) == [made(0, 1)] and plan(line, 0) == [(2, 1), (3, 1)]
}

test "a failure moves everyone one later, and pushes the last display cast off a full mold" {
  var line = line_with([limits(3, 2)])
  line.add_item(1, :display, 1)
  line.add_item(2, :display, 1)
  line.add_item(3, :study, 1)
  line.record(0, sample_pour(:failed))
  expect plan(line, 0) == [(2, 3), (3, 1)] and places(line, 2) == [:waiting]
}

test "a failure pushes a study cast off rather than past the sharp limit" {
  var line = line_with([limits(9, 2)])
  line.add_item(1, :study, 1)
  line.add_item(2, :study, 1)
  line.add_item(3, :display, 1)
  line.record(0, sample_pour(:failed))
  expect plan(line, 0) == [(2, 1), (3, 3)] and places(line, 2) == [:waiting]
}

test "a cast that's pushed off moves to another mold that has room, but displaces nobody" {
  var line = line_with([limits(2, 0), limits(2, 1)])
  line.add_item(1, :display, 3)
  line.record(0, sample_pour(:failed))
  expect places(line, 1) == [:booked(0), :booked(1), :booked(1)]
  line.record(0, sample_pour(:failed))
  expect places(line, 1) == [:waiting, :booked(1), :booked(1)]
}

test "a saved cast waits in the drawer for a study order" {
  var line = line_with([limits(2, 1, saves_sharp: true)])
  line.add_item(1, :display, 2)
  line.record(0, sample_pour(:good))
  expect places(line, 1) == [:booked(0), :waiting] and line.available(:study) == 1
  line.add_item(2, :study, 1)
  expect places(line, 2) == [made(0, 1)] and line.drawer.is_empty()
}

test "a display order takes a soft cast from the drawer before a sharp one" {
  var line = line_with([limits(3, 1)])
  for _ in 0..2 { line.record(0, sample_pour(:good)) }
  line.add_item(1, :display, 1)
  expect places(line, 1) == [made(0, 2)]
}

// ## Second thoughts

test "a canceled order's casts go to those who were waiting" {
  var line = line_with([limits(2, 0)])
  line.add_item(1, :display, 2)
  line.add_item(2, :display, 3)
  line.record(0, sample_pour(:good))
  line.cancel_items(1, Quality.all)
  expect places(line, 1) == [] and places(line, 2) == [made(0, 1), :booked(0), :waiting]
}

test "a sharp cast that comes free goes to a study order, even a later one that's booked" {
  var line = line_with([limits(5, 3)])
  line.add_item(1, :display, 1)
  line.record(0, sample_pour(:good))
  line.add_item(2, :display, 1)
  line.add_item(3, :study, 1)
  line.cancel_items(1, Quality.all)
  expect places(line, 3) == [made(0, 1)] and plan(line, 0) == [(2, 2)]
}

test "a place that's freed by a cast from the drawer goes to a study order first" {
  var line = line_with([limits(1, 0), limits(1, 1)])
  line.add_item(1, :display, 1)
  line.record(0, sample_pour(:good))
  line.add_item(2, :display, 2)
  line.add_item(3, :study, 1)
  line.cancel_items(1, Quality.all)
  expect places(line, 2) == [made(0, 1), :waiting] and places(line, 3) == [:booked(1)]
}

test "a cast that moves to another mold counts as pushed off, like one that has to wait" {
  var line = line_with([limits(2, 0), limits(1, 1)])
  line.add_item(1, :display, 2)
  before = copy line
  line.revise(0, limits(2, 0), true)
  expect places(line, 1) == [:booked(1), :waiting] and line.pushed_off_since(before) == 2
}

test "lowering the sharp limit pushes off the newest study casts" {
  var line = line_with([limits(9, 3)])
  line.add_item(1, :study, 1)
  line.add_item(2, :study, 2)
  line.revise(0, limits(9, 1), false)
  expect plan(line, 0) == [(1, 1)] and places(line, 2) == [:waiting, :waiting]
}

test "retiring a mold pushes everyone off, and bringing it back books them again" {
  var line = line_with([limits(9, 3)])
  line.add_item(1, :display, 1)
  line.revise(0, limits(9, 3), true)
  expect places(line, 1) == [:waiting]
  line.revise(0, limits(9, 3), false)
  expect places(line, 1) == [:booked(0)]
}

test "releasing saved casts gives the drawer to display orders" {
  var line = line_with([limits(1, 1, saves_sharp: true)])
  line.add_item(1, :display, 1)
  line.record(0, sample_pour(:good))
  line.revise(0, limits(1, 1), false)
  expect places(line, 1) == [made(0, 1)]
}

test "a revision can't rewrite the past, or save casts that are promised" {
  var line = line_with([limits(5, 3)])
  line.add_item(1, :display, 5)
  for _ in 0..2 { line.record(0, sample_pour(:good)) }
  expect line.revise(0, limits(1, 1), false) fails :fewer_than_poured
  expect line.revise(0, limits(5, 1), false) fails :unsharpens_a_cast
  expect line.revise(0, limits(5, 3, saves_sharp: true), false) fails :takes_promised
}

test "the sharp limit can be lowered past a pour that failed, but not past a good one" {
  var line = line_with([limits(9, 5)])
  line.add_item(1, :study, 3)
  for outcome in [Outcome.good, :failed] { line.record(0, sample_pour(outcome)) }
  expect line.revise(0, limits(9, 0), false) fails :unsharpens_a_cast
  expect line.revise(0, limits(9, 1), false) succeeds
  expect places(line, 1) == [made(0, 1), :waiting, :waiting]
}

test "the sharp limit can be raised until a good cast has come out soft" {
  var line = line_with([limits(9, 1)])
  for outcome in [Outcome.good, :failed] { line.record(0, sample_pour(outcome)) }
  expect line.revise(0, limits(9, 3), false) succeeds
  for _ in 0..2 { line.record(0, sample_pour(:good)) }
  expect line.revise(0, limits(9, 4), false) fails :sharpens_a_cast
}

test "lowering a mold's numbers is no excuse for saving casts that are promised" {
  var line = line_with([limits(6, 4)])
  line.add_item(1, :display, 6)
  lower = each(limits(6, 3, saves_sharp: true), limits(5, 4, saves_sharp: true))
  expect line.revise(0, lower, false) fails :takes_promised
}

test "saving can be turned on as a mold wears, if it costs nobody else a place" {
  var line = line_with([limits(6, 2)])
  line.add_item(1, :study, 2)
  line.add_item(2, :display, 4)
  line.revise(0, limits(5, 2, saves_sharp: true), false)
  expect places(line, 2) == [:booked(0), :booked(0), :booked(0), :waiting]
}

test "a broken cast is poured again, ahead of later orders" {
  var line = line_with([limits(5, 0)])
  line.add_item(1, :display, 1)
  line.add_item(2, :display, 1)
  line.record(0, sample_pour(:good))
  expect line.write_off(Cast { mold: 0, number: 1 })
  expect plan(line, 0) == [(2, 1), (3, 2)]
}

// ## Urgent orders

test "an urgent display order only takes the sharp casts that no study order needs" {
  var line = line_with([limits(8, 5)])
  line.add_item(1, :study, 4)
  line.add_item(2, :display, 1)
  line.add_item(3, :display, 3)
  line.set_urgent(3, true)
  expect plan(line, 0) == [(1, 3), (2, 1), (3, 1), (4, 1), (5, 1), (6, 3), (7, 3), (8, 2)]

  // A failure uses up the spare one.
  line.record(0, sample_pour(:failed))
  expect plan(line, 0) == [(2, 1), (3, 1), (4, 1), (5, 1), (6, 3), (7, 3), (8, 3)]
  expect places(line, 2) == [:waiting]
}

test "an urgent display order doesn't keep a new study order from the sharp casts" {
  var line = line_with([limits(5, 2)])
  line.add_item(1, :display, 2)
  line.set_urgent(1, true)
  line.add_item(2, :study, 1)
  expect plan(line, 0) == [(1, 1), (2, 2), (3, 1)]
  line.add_item(3, :study, 1)
  expect plan(line, 0) == [(1, 2), (2, 3), (3, 1), (4, 1)]
}

test "an urgent display order waits for the saved casts, until they're released" {
  var line = line_with([limits(5, 2, saves_sharp: true)])
  line.add_item(1, :study, 1)
  line.add_item(2, :display, 1)
  line.add_item(3, :display, 1)
  line.set_urgent(3, true)
  expect plan(line, 0) == [(1, 1), (2, 0), (3, 3), (4, 2)]
  line.revise(0, limits(5, 2), false)
  expect plan(line, 0) == [(1, 3), (2, 1), (3, 2)]
}

test "among urgent orders the oldest goes first, whatever its quality" {
  var line = line_with([limits(8, 5)])
  for order, quality in [Quality.study, :display, :study, :display] {
    line.add_item(order + 1, quality, 1)
  }

  for order in [4, 3, 2] { line.set_urgent(order, true) }
  expect plan(line, 0) == [(1, 2), (2, 3), (3, 4), (4, 1)]
}

test "an urgent order that waits takes nobody's place, but gets what comes free first" {
  var line = line_with([limits(2, 0)])
  line.add_item(1, :display, 2)
  line.add_item(2, :display, 1)
  line.add_item(3, :display, 2)
  line.record(0, sample_pour(:good))
  line.set_urgent(3, true)
  expect places(line, 1) == [made(0, 1), :booked(0)] and places(line, 3) == [:waiting, :waiting]
  expect line.waiting(:display).map(it => it.order) == [3, 3, 2]
  line.cancel_items(1, Quality.all)
  expect places(line, 3) == [made(0, 1), :booked(0)] and places(line, 2) == [:waiting]
}

test "what comes free still goes to a study order before an urgent display order" {
  var line = Line()
  line.add_item(1, :display, 1)
  line.add_item(2, :study, 1)
  line.set_urgent(1, true)
  line.add_mold(limits(1, 1))
  expect places(line, 1) == [:waiting] and places(line, 2) == [:booked(0)]
}

test "a cast that was made before its order was marked is urgent if it has to be replaced" {
  var line = line_with([limits(5, 2)])
  line.add_item(1, :display, 1)
  line.record(0, sample_pour(:good))
  line.add_item(2, :display, 1)
  line.set_urgent(2, true)
  line.set_urgent(1, true)
  expect line.write_off(Cast { mold: 0, number: 1 })
  expect plan(line, 0) == [(2, 1), (3, 2)]
}

// ## What a saved line may hold
// No method breaks these claims, so nothing else would notice if one were weakened.

test "only a pour that was recorded as good is a cast" {
  molds = [Mold { limits: limits(5, 2), pours: [sample_pour(:failed), sample_pour(:good)] }]
  expect came_out_good(molds, Cast { mold: 0, number: 2 })
  expect not came_out_good(molds, Cast { mold: 0, number: each(0, 1, 3) })
  expect not came_out_good(molds, Cast { mold: 1, number: 2 })
}

test "a cast is with one order or in the drawer, and never in two places" {
  (first, second) = (Cast { mold: 0, number: 1 }, Cast { mold: 1, number: 1 })
  expect is_each_held_once(requests_with([first]), [second])
  expect not is_each_held_once(requests_with([first, first]), [])
  expect not is_each_held_once(requests_with([first]), [first])
  expect not is_each_held_once(requests_with([]), [second, second])
}

fn requests_with(casts: [Cast]) -> Map<Int, Request> {
  var requests = Map<Int, Request>()
  for id, cast in casts {
    requests[id] = Request { order: id, quality: :display, place: :made(cast) }
  }

  requests
}

// A line that no method would make, as if a later one had a bug.
pub fn tampered(line: Line, change: fn(edit Map<Int, Request>, edit List<Cast>)) -> Line {
  var requests = copy line.requests, drawer = copy line.drawer
  change(edit requests, edit drawer)
  Line { molds: line.molds, requests, drawer, next_id: line.next_id + 9 }
}

// A line with no mold, on which orders numbered from 0 wait. It's quicker than adding each one.
pub fn all_waiting(orders: Size, each_wants: Size) -> Line {
  var requests = Map<Int, Request>()
  for id in 0..orders * each_wants {
    requests[id] = Request { order: id / each_wants, quality: :display, place: :waiting }
  }

  Line { requests, next_id: requests.size }
}

// Whether it would be right to make one more request wait.
fn may_wait(line: Line, quality: Quality) -> Bool {
  tampered(line, (edit requests, edit _) => {
    requests[line.next_id] = Request { order: 9, quality, place: :waiting }
  }).has_no_needless_wait()
}

test "a wait is needless just if a mold or the drawer has a cast for it" {
  var line = line_with([limits(2, 1, saves_sharp: true)])
  expect not may_wait(line, :study) and not may_wait(line, :display)
  line.add_item(1, :display, 1)
  expect not may_wait(line, :study) and may_wait(line, :display)

  for _ in 0..2 { line.record(0, sample_pour(:good)) }
  expect not may_wait(line, :study) and may_wait(line, :display)
  line.cancel_items(1, Quality.all)
  line.add_item(2, :study, 1)
  expect may_wait(line, :study) and not may_wait(line, :display)
}

test "a good cast has been changed if the sharp limit moves across it, either way" {
  outcome = each(Outcome.good, Outcome.failed)
  var soft = line_with([limits(5, 0)]), sharp = line_with([limits(5, 1)])
  soft.record(0, sample_pour(outcome))
  sharp.record(0, sample_pour(outcome))
  expect sharp.keeps_pours_of(soft) == (outcome is :failed)
  expect soft.keeps_pours_of(sharp) == (outcome is :failed)
}

test "a failure only excuses pushing off a study cast that would be past the sharp limit" {
  var before = line_with([limits(9, 2)])
  before.add_item(1, :study, 1)
  var after = copy before
  after.record(0, sample_pour(:failed))
  expect after.sheds_fewest_since(before)
  expect not tampered(after, (edit requests, edit _) => requests[0].place = :waiting)
    .sheds_fewest_since(before)
}
