// What the preparator sees of each bone and its molds.
import server/backend { Staff, User }
import ../share/bone { Bone, Quality }
import ../share/ordering { Sending }
import ./access
import ./casting/line { Line, Request }
import ./state { State }
import ./strips { Strip }

// Enough of an order to write on a cast's tag. It leaves out the urgent mark, so that marking the
// order whose cast is next doesn't stop that pour from being recorded.
pub data Tag { order: Int, institution: Text, quality: Quality }

// Casts in a row for the same item, or for the drawer if there's no tag.
pub data Run { key first: Int, last: Int, tag: Tag?, is_urgent: Bool }

// A pour is recorded against this, so that two people can't both record the same one.
pub data NextPour { bone_id: Text, mold: Size, number: Int, tag: Tag? }

// `at_risk` is the order that would lose a place if the next pour failed.
pub data BenchMold { strip: Strip, queue: List<Run>, next: NextPour?, at_risk: Tag? }

// Some of one item's casts.
pub data Batch { tag: Tag, sending: Sending, is_urgent: Bool, count: Int }

pub data Spare { mold: Size, number: Size, is_sharp: Bool }

// A bone, and how its casting stands.
pub data Station {
  key id: Text,
  bone: Bone,
  molds: List<BenchMold>,
  waiting: List<Batch>,  // in the order that a new mold would serve them
  made: List<Batch>,
  drawer: List<Spare>,
}

export query stations(staff: Staff, db: State) -> List<Station> {
  db.specimens.all().keys().map(id => describe(db, staff, id))
}

export query station(staff: Staff, db: State, id: Text) -> Station { describe(db, staff, id) }

fn describe(db: State, staff: Staff, id: Str) -> Station {
  line = access.line(db, id)
  Station {
    id,
    bone: access.specimen(db, id).bone,
    molds: List.filled_by(line.molds.size, mold => BenchMold {
      strip: strips.of(line, mold, _ => true),
      queue: queue(db, staff, line, mold),
      next: next_pour(db, staff, id, line, mold),
      at_risk: line.at_risk(mold).map(id_at_risk => tag(db, staff, line.requests[id_at_risk])),
    }),
    waiting: batches(db, staff, line.waiting(:study) + line.waiting(:display)),
    made: batches(db, staff, line.requests.values().filter(request => request.place is :made(_))),
    drawer: line.drawer.map(cast => Spare {
      mold: cast.mold,
      number: cast.number,
      is_sharp: line.is_sharp(cast),
    }),
  }
}

fn tag(db: State, staff: Staff, request: Request) -> Tag {
  order = access.order(db, User.of_staff(staff), request.order).order
  Tag { order: request.order, institution: order.institution, quality: request.quality }
}

// This is none if the mold has no casts left.
pub fn next_pour(db: State, staff: Staff, bone_id: Str, line: Line, mold: Size) -> NextPour? {
  if mold >= line.molds.size or line.molds[mold].left() == 0 { return none }
  NextPour {
    bone_id,
    mold,
    number: line.molds[mold].used() + 1,
    tag: line.next_request(mold).map(id => tag(db, staff, line.requests[id])),
  }
}

fn queue(db: State, staff: Staff, line: Line, mold: Size) -> List<Run> {
  var runs = List<Run>()
  for slot in line.sequence(mold) {
    request = slot.request_id.map(id => line.requests[id])
    if runs.last() is some(run)
        and (run.tag?.order, run.tag?.quality) == (request?.order, request?.quality) {
      runs[runs.size - 1].last = slot.number
    } else {
      runs.push(Run {
        first: slot.number,
        last: slot.number,
        tag: request.map(it => tag(db, staff, it)),
        is_urgent: request?.is_urgent == true,
      })
    }
  }

  runs
}

fn batches(db: State, staff: Staff, requests: [Request]) -> List<Batch> {
  var by_item = Map<(Int, Quality), Batch>()
  for request in requests {
    item = (request.order, request.quality)
    by_item.get_or_insert_by(item, () => Batch {
      tag: tag(db, staff, request),
      sending: access.order(db, User.of_staff(staff), request.order).order.sending,
      is_urgent: request.is_urgent,
      count: 0,
    }).count += 1
  }

  by_item.values()
}
