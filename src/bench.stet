// What the preparator sees of each bone and its molds.
import server/backend { Staff }
import ../share/bone { Bone }
import ./access
import ./state { State }

// A bone, and how its casting stands.
pub data Station { key id: Text, bone: Bone }

export query stations(_: Staff, db: State) -> List<Station> {
  db.specimens.all().keys().map(id => describe(db, id))
}

export query station(_: Staff, db: State, id: Text) -> Station { describe(db, id) }

fn describe(db: State, id: Str) -> Station { Station { id, bone: access.specimen(db, id).bone } }
