// Each order's history. Lines are saved through here, so that nobody's cast is moved unannounced.
import server/backend { Tx }
import server/private_rows { Private }
import ../share/happening { Happening, Mention }
import ../share/ordering { ItemKey }
import ./access
import ./casting/line { Line }
import ./order { Event }
import ./order_mail
import ./state { State }

pub fn save_line(edit db: State, edit tx: Tx, bone_id: Str, line: Line) {
  claim identical(db.lines.row(bone_id), some(line))
    and db.lines.differs_only_at(old db.lines, bone_id)
  claim identical(db.orders, old db.orders) and only_grows(old db, db)

  earlier = db.lines.get(bone_id) else Line()
  for (order, quality, shift), count in line.shifts_since(earlier) {
    invariant identical(db.orders, old db.orders) and identical(db.lines, old db.lines)
    invariant only_grows(old db, db)

    casts = mention(db, ItemKey { bone_id, quality }, count)
    add(edit db, edit tx, order, :shifted(shift, count), [casts])
  }

  db.lines.put(bone_id, line)
}

pub fn mention(db: State, key: ItemKey, count: Int, waiting: Int = 0) -> Mention {
  Mention { bone: access.specimen(db, key.bone_id).bone.name, quality: key.quality, count, waiting }
}

pub fn add(edit db: State, edit tx: Tx, order: Int, happening: Happening, mentions: [Mention]) {
  claim identical(db, State { ..old db, history: db.history }) and only_grows(old db, db)

  stored = db.orders.get(order) else panic("an order is never removed")
  event = Event { at: tx.now, happening, mentions }
  db.history.insert((order, tx.new_id()), Private(stored.owner, event))
  order_mail.notify(edit tx, stored.owner, order, event)
}

pub spec fn only_grows(before: State, after: State) -> Bool {
  every key: (Int, Text) {
    before.history.row(key) is none or identical(after.history.row(key), before.history.row(key))
  }
}
