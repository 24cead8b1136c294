// Each order's history. Lines are saved through here, so that nobody's cast is moved unannounced.
import server/backend { Tx }
import server/private_rows { Private }
import ../share/happening { Happening, Mention }
import ../share/ordering { ItemKey }
import ./casting/line { Line }
import ./order { Event }
import ./order_mail
import ./state { State }

pub fn save_line(edit db: State, edit tx: Tx, bone_id: Str, line: Line) {
  claim saves_only(old db, db, bone_id, line) and identical(db.orders, old db.orders)

  earlier = db.lines.get(bone_id) else Line()
  for (order, quality, shift), count in line.shifts_since(earlier) {
    invariant identical(db.orders, old db.orders) and identical(db.lines, old db.lines)
    invariant keeps_other_tables(old db, db)

    casts = mention(db, ItemKey { bone_id, quality }, count)
    add(edit db, edit tx, order, :shifted(shift, count), [casts])
  }

  db.lines.put(bone_id, line)
}

pub fn mention(db: State, key: ItemKey, count: Int, waiting: Int = 0) -> Mention {
  specimen = db.specimens.get(key.bone_id) else panic("a bone is never removed")
  Mention { bone: specimen.bone.name, quality: key.quality, count, waiting }
}

pub fn add(edit db: State, edit tx: Tx, order: Int, happening: Happening, mentions: [Mention]) {
  claim identical(db, State { ..old db, history: db.history }) and only_grows(old db, db)

  stored = db.orders.get(order) else panic("an order is never removed")
  event = Event { at: tx.now, happening, mentions }
  db.history.insert((order, tx.new_id()), Private(stored.owner, event))
  order_mail.notify(edit tx, stored.owner, order, event)
}

// The bone has this line, and no other has changed.
pub spec fn saves_only(before: State, after: State, bone_id: Str, line: Line) -> Bool {
  identical(after.lines.row(bone_id), some(line))
    and after.lines.differs_only_at(before.lines, bone_id)
    and keeps_other_tables(before, after)
}

// Apart from the lines and the orders, only the history has changed.
pub spec fn keeps_other_tables(before: State, after: State) -> Bool {
  identical(after, State {
    ..before,
    lines: after.lines,
    orders: after.orders,
    history: after.history,
  }) and only_grows(before, after)
}

pub spec fn only_grows(before: State, after: State) -> Bool {
  every key: (Int, Text) {
    before.history.row(key) is none or identical(after.history.row(key), before.history.row(key))
  }
}
