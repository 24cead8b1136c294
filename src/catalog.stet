// The bones, which anyone may browse and preparators keep up to date.
import calls { Edit }
import server/backend { Staff, Tx, User }
import ../share/bone { Bone }
import ./access
import ./state { Specimen, State }

pub data Listing { key id: Text, bone: Bone }

export query on_sale(_user: User?, db: State) -> List<Listing> by anyone {
  db.specimens.all()
    .map(row => Listing { id: row.key(), bone: row.value().bone })
    .filter(listing => listing.bone.is_on_sale)
}

export query listing(_user: User?, db: State, id: Text) -> Listing by anyone {
  Listing { id, bone: access.specimen(db, id).bone }
}

export mutation add(_: Staff, edit db: State, edit tx: Tx, bone: Bone) -> Text {
  id = tx.new_id()
  db.specimens.insert(id, Specimen { bone })
  id
}

export mutation update(_: Staff, edit db: State, id: Text, change: Edit<Bone>) -> Bone {
  var specimen = access.specimen(db, id)
  specimen.bone = change.over(specimen.bone)
  db.specimens.put(id, specimen)
  specimen.bone
}
