// Each order's history. Lines are saved through here, so that nobody's cast is moved unannounced.
import server/backend { Tx }
import server/private_rows { Private }
import ../share/happening { Happening }
import ./casting/line { Line }
import ./order { Event }
import ./order_mail
import ./state { State }

pub fn save_line(edit db: State, edit tx: Tx, bone_id: Str, line: Line) {
  earlier = db.lines.get(bone_id) else Line()
  for (order, shift), count in line.shifts_since(earlier) {
    add(edit db, edit tx, order, :shifted(shift, count))
  }

  db.lines.put(bone_id, line)
}

pub fn add(edit db: State, edit tx: Tx, order: Int, happening: Happening) {
  stored = db.orders.get(order) else panic("an order is never removed")
  db.history.insert((order, tx.new_id()), Private(stored.owner, Event { at: tx.now, happening }))
  order_mail.notify(edit tx, stored.owner, order, happening)
}
