// A slow, plain version of a bone's line, written from NOTES.md. It calls none of the line's code,
// and does no sums about room: to see whether a cast fits, it books it and deals out the numbers.
import /share/bone { Quality }
import /share/mold_limits { Limits }
import ./line { Cast, Place }
import ./mold { Outcome }

// `good` has the numbers of the pours that made a cast.
pub data PlainMold {
  limits: Limits,
  poured: Size = 0,
  good: List<Int> = [],
  is_retired: Bool = false,
}

// One cast that's on order.
pub data Ticket { order: Int, quality: Quality, place: Place = :waiting }

pub data Plain {
  molds: List<PlainMold> = [],
  tickets: List<Ticket> = [],  // oldest first
  drawer: List<Cast> = [],
  urgent: Set<Int> = Set(),  // the orders that have the mark
}

// ## Who has which cast

// The position of each ticket that's booked on the mold, with the number that it would get.
pub fn Plain.deal(self, mold: Size) -> List<(Int, Int)> {
  limits = @molds[mold].limits
  var dealt = List<(Int, Int)>(), number: Int = @molds[mold].poured + 1
  var queue = @wishes().filter(at => @tickets[at].place == :booked(mold))
  while not queue.is_empty() {
    // A display ticket is passed over if this cast is saved, or a study ticket would miss out.
    study = queue.count(at => @tickets[at].quality is :study)
    is_closed = (limits.saves_sharp and number <= limits.sharp)
      or (study > 0 and number + study > limits.sharp)
    if queue.find_where(at => @tickets[at].quality is :study or not is_closed) is some(first) {
      dealt.push((queue.remove(first), number))
    }

    number += 1
  }

  dealt
}

// How the tickets would be poured if any cast would do: the urgent orders from the oldest, and then
// the other study and display tickets.
fn Plain.wishes(self) -> List<Int> {
  List.filled_by(@tickets.size, at => at).sorted_by(at => {
    (order, is_display) = (@tickets[at].order, @tickets[at].quality is :display)
    if @urgent.has(order) { (0, order, is_display) } else { (1, 0, is_display) }
  })
}

// The positions of one quality's tickets, where an urgent order counts as older than any other.
pub fn Plain.oldest_first(self, quality: Quality) -> List<Int> {
  all = List.filled_by(@tickets.size, at => at).filter(at => @tickets[at].quality == quality)
  all.filter(at => @urgent.has(@tickets[at].order))
    + all.filter(at => not @urgent.has(@tickets[at].order))
}

// The first ticket in the mold's sequence whose number it can't have.
fn Plain.misfit(self, mold: Size) -> Int? {
  limits = @molds[mold].limits
  for (at, number) in @deal(mold) {
    last = if @tickets[at].quality is :study { limits.sharp } else { limits.expected }
    if @molds[mold].is_retired or number > last { return at }
  }

  none
}

fn Plain.is_sharp(self, cast: Cast) -> Bool { cast.number <= @molds[cast.mold].limits.sharp }

// ## Finding places

fn Plain.take_spare(edit self, at: Int) {
  sharp = @drawer.filter(cast => @is_sharp(cast))
  choices = match @tickets[at].quality {
    :study => sharp
    :display => @drawer.filter(cast => not sharp.has(cast))
      + sharp.filter(cast => not @molds[cast.mold].limits.saves_sharp)
  }

  cast = choices.first() else return
  @drawer.retain(other => other != cast)
  @tickets[at].place = :made(cast)
}

fn Plain.book(edit self, at: Int) {
  most_worn_first = List
    .filled_by(@molds.size, mold => mold)
    .sorted_by(mold => max(0, @molds[mold].limits.sharp - @molds[mold].poured))
  for mold in most_worn_first {
    @tickets[at].place = :booked(mold)
    if @misfit(mold) is none { return }
  }

  @tickets[at].place = :waiting
}

// Study orders come first, and then the oldest.
fn Plain.share_out(edit self) {
  turns = @oldest_first(:study) + @oldest_first(:display)
  for at in turns {
    if @tickets[at].place is not :made(_) { @take_spare(at) }
  }

  for at in turns {
    if @tickets[at].place is :waiting { @book(at) }
  }
}

// Returns how many tickets no longer fit.
fn Plain.shed(edit self, mold: Size) -> Int {
  var count = 0
  while @misfit(mold) is some(at) {
    @tickets[at].place = :waiting
    count += 1
  }

  count
}

// ## What people do

pub fn Plain.add_item(edit self, order: Int, quality: Quality, quantity: Size) {
  for _ in 0..quantity { @tickets.push(Ticket { order, quality }) }
  @share_out()
}

// Orders one cast after another until one has to wait.
pub fn Plain.available(self, quality: Quality) -> Int {
  var trial = copy self, count = 0
  loop {
    trial.add_item(0, quality, 1)
    if trial.tickets.last()?.place == :waiting { return count }
    count += 1
  }
}

pub fn Plain.mark(edit self, order: Int, is_urgent: Bool) {
  if is_urgent { _ = @urgent.add(order) } else { _ = @urgent.swap_remove(order) }
  @share_out()
}

pub fn Plain.add_mold(edit self, limits: Limits) {
  @molds.push(PlainMold { limits })
  @share_out()
}

pub fn Plain.can_pour(self, mold: Size) -> Bool {
  @molds.get(mold) is some(it) and not it.is_retired and it.poured < it.limits.expected
}

pub fn Plain.pour(edit self, mold: Size, outcome: Outcome) {
  cast = Cast { mold, number: @molds[mold].poured + 1 }
  if outcome is :good {
    @molds[mold].good.push(cast.number)
    match @deal(mold).first_where(((_, number)) => number == cast.number) {
      some((at, _)) => @tickets[at].place = :made(cast)
      none => @drawer.push(cast)
    }
  }

  @molds[mold].poured += 1
  _ = @shed(mold)
  @share_out()
}

// Returns false if the revision is refused.
pub fn Plain.revise(edit self, mold: Size, limits: Limits, is_retired: Bool) -> Bool {
  was = copy @molds[mold]
  if limits.expected < was.poured { return false }
  if was.good.any(number => (number <= was.limits.sharp) != (number <= limits.sharp)) {
    return false
  }

  var revised = copy self
  revised.molds[mold] = PlainMold { ..was, limits, is_retired }

  // Saving more casts for research may not push off anyone whom the rest of the revision spares.
  var saving_no_more = copy revised
  saving_no_more.molds[mold].limits = Limits {
    expected: limits.expected,
    sharp: min(limits.sharp, was.limits.sharp),
    saves_sharp: limits.saves_sharp and was.limits.saves_sharp,
  }

  if revised.shed(mold) > saving_no_more.shed(mold) { return false }
  revised.share_out()
  self = revised
  true
}

// Returns false if the cast isn't on the site.
pub fn Plain.write_off(edit self, cast: Cast) -> Bool {
  is_here = @drawer.has(cast) or @tickets.any(ticket => ticket.place == :made(cast))
  @drawer.retain(other => other != cast)
  for edit ticket in @tickets {
    if ticket.place == :made(cast) { ticket.place = :waiting }
  }

  @share_out()
  is_here
}

pub fn Plain.send_item(edit self, order: Int, quality: Quality) -> List<Cast> {
  @take_made(order, [quality])
}

fn Plain.take_made(edit self, order: Int, qualities: [Quality]) -> List<Cast> {
  var parcel = List<Cast>(), rest = List<Ticket>()
  for ticket in @tickets {
    if ticket.order == order and qualities.has(ticket.quality) and ticket.place is :made(cast) {
      parcel.push(cast)
    } else {
      rest.push(ticket)
    }
  }

  @tickets = rest
  parcel
}

// Cancels the order's items of these qualities.
pub fn Plain.cancel_items(edit self, order: Int, qualities: [Quality]) {
  made = @take_made(order, qualities)
  @drawer += made
  @tickets.retain(ticket => ticket.order != order or not qualities.has(ticket.quality))
  @share_out()
}
