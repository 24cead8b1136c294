// What goes in the bench's "Pour next" and "Casts to send", and in what sequence.
import /share/item_words
import /share/ordering { Sending, is_held_up }
import /src/bench { BenchMold, NextPour, Run, Station }
import ./tags

// The casts on a mold that are for an order, which leaves out those for the drawer.
pub fn ordered_casts(mold: BenchMold) -> Int {
  mold.queue.filter(run => run.tag is not none).sum(length)
}

fn length(run: Run) -> Int { run.last - run.first + 1 }

// ## Pour next

// A mold that has an order booked on it.
pub data Job { bone: Text, mold: BenchMold, next: NextPour }

// Molds with an urgent cast come first, by their oldest urgent order and then with study first. The
// rest follow, with study first and then by their oldest order. A tie stays as it was listed.
pub fn to_pour(stations: [Station]) -> List<Job> {
  var urgent = List<Job>(), rest = List<Job>()
  for station in stations {
    for mold in station.molds {
      if mold.next is some(next) and ordered_casts(mold) > 0 {
        job = Job { bone: station.bone.name, mold, next }
        if job.urgent_runs().is_empty() { rest.push(job) } else { urgent.push(job) }
      }
    }
  }

  urgent.sort_by(job => (oldest_order(job.urgent_runs()), not job.is_study_next()))
  rest.sort_by(job => (not job.is_study_next(), oldest_order(job.mold.queue)))
  urgent + rest
}

fn Job.urgent_runs(self) -> List<Run> { @mold.queue.filter(run => run.is_urgent) }

fn Job.is_study_next(self) -> Bool { @next.tag?.quality == :study }

fn oldest_order(runs: [Run]) -> Int {
  runs.filter_map(run => run.tag?.order).min() else panic("a job has an order")
}

// ## Casts to send

// All that's made for one order, with a line of `contents` for each item.
pub data Parcel {
  key order: Int,
  title: Text,
  sending: Sending,
  is_urgent: Bool,
  contents: List<Text> = [],
}

// The orders that can be sent now. Urgent ones come first, and then the oldest.
pub fn to_send(stations: [Station]) -> List<Parcel> {
  unmade = unmade_by_order(stations)
  var by_order = Map<Int, Parcel>()
  for station in stations {
    for batch in station.made {
      if is_held_up(batch.sending, unmade.get(batch.tag.order) else 0) { continue }
      edit parcel = by_order.get_or_insert(batch.tag.order, Parcel {
        order: batch.tag.order,
        title: tags.describe(batch.tag),
        sending: batch.sending,
        is_urgent: batch.is_urgent,
      })

      parcel.contents.push(item_words.counted(batch.count, station.bone.name, batch.tag.quality))
    }
  }

  by_order.values().sorted_by(it => (not it.is_urgent, it.order))
}

// How many casts each order has booked or waiting, of any bone.
fn unmade_by_order(stations: [Station]) -> Map<Int, Int> {
  var counts = Map<Int, Int>()
  for station in stations {
    for batch in station.waiting { counts.get_or_insert(batch.tag.order, 0) += batch.count }
    for mold in station.molds {
      for run in mold.queue {
        if run.tag is some(tag) { counts.get_or_insert(tag.order, 0) += length(run) }
      }
    }
  }

  counts
}
