// What the preparator does to molds.
import server/backend { Staff }
import ../share/limits { Limits }
import ./access
import ./state { State }

export mutation add(_: Staff, edit db: State, bone_id: Text, limits: Limits) {
  var line = access.line(db, bone_id)
  line.add_mold(limits)
  db.lines.put(bone_id, line)
}
