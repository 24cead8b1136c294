// What the preparator sees of each bone and its molds.
import server/backend { Staff }
import ../share/bone { Bone }
import ./access
import ./state { State }
import ./strips { Strip }

// A bone, and how its casting stands.
pub data Station { key id: Text, bone: Bone, molds: List<Strip> }

export query stations(_: Staff, db: State) -> List<Station> {
  db.specimens.all().keys().map(id => describe(db, id))
}

export query station(_: Staff, db: State, id: Text) -> Station { describe(db, id) }

fn describe(db: State, id: Str) -> Station {
  line = access.line(db, id)
  Station {
    id,
    bone: access.specimen(db, id).bone,
    molds: List.filled_by(line.molds.size, mold => strips.of(line, mold, _ => true)),
  }
}
