// The bones, which anyone may browse and preparators keep up to date.
import calls { Edit }
import server/backend { Staff, Tx, User }
import ../share/bone { Bone, Price, Quality }
import ./access
import ./state { Specimen, State }
import ./strips { Strip }

// How many casts of a quality could be ordered now without any waiting for a new mold.
pub data Offer { key quality: Quality, price: Price, available: Int }

pub data Listing { key id: Text, bone: Bone, offers: List<Offer> }

export query on_sale(_user: User?, db: State) -> List<Listing> by anyone {
  db.specimens.all().keys().map(id => describe(db, id)).filter(it => it.bone.is_on_sale)
}

export query listing(_user: User?, db: State, id: Text) -> Listing by anyone { describe(db, id) }

fn describe(db: State, id: Str) -> Listing {
  (bone, line) = (access.specimen(db, id).bone, access.line(db, id))
  offers = Quality.all.map(quality => Offer {
    quality,
    price: bone.price(quality),
    available: line.available(quality),
  })

  Listing { id, bone, offers }
}

// The molds that have casts left, without anyone's order numbers.
export query molds_in_use(_user: User?, db: State, id: Text) -> List<Strip> by anyone {
  line = access.line(db, id)
  line.molds_in_use().map(mold => strips.of(line, mold, _ => false))
}

export mutation add(_: Staff, edit db: State, edit tx: Tx, bone: Bone) -> Text {
  id = tx.new_id()
  db.specimens.insert(id, Specimen { bone })
  id
}

export mutation update(_: Staff, edit db: State, id: Text, change: Edit<Bone>) -> Bone {
  var specimen = access.specimen(db, id)
  specimen.bone = change.over(specimen.bone)
  db.specimens.put(id, specimen)
  specimen.bone
}
