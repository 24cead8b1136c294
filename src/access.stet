// Who may see and do what. Queries and mutations get their rows from these functions, and don't
// test the user themselves. An export that takes `Staff` is for preparators and admins alone.
import calls
import server/backend { User }
import ./casting/line { Line }
import ./roles { Role }
import ./state { Specimen, State }

pub fn is_staff(user: User) -> Bool { user.role >= Role.preparator.rank() }

// Anyone may see a bone, even one that's off sale, since old orders link to it.
pub fn specimen(db: State, id: Str) -> Specimen {
  db.specimens.get(id) else fail calls.not_found("There's no such bone.")
}

// A line says nothing of who its orders are from, but only staff may be shown their numbers.
pub fn line(db: State, bone_id: Str) -> Line {
  _ = specimen(db, bone_id)
  db.lines.get(bone_id) else Line()
}
