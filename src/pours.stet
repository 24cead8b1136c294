// Recording pours, and reading them back.
import calls { Seen }
import server/backend { Staff, Tx }
import ../share/ordering { Note }
import ./access
import ./account
import ./bench { NextPour }
import ./casting/mold { Outcome, Pour }
import ./history
import ./ledger
import ./state { State }

export mutation record(
  staff: Staff,
  edit db: State,
  edit tx: Tx,
  seen: Seen<NextPour>,
  outcome: Outcome,
  note: Note,
) {
  (bone_id, mold) = (seen.value.bone_id, seen.value.mold)
  var line = access.line(db, bone_id)
  next = bench.next_pour(db, staff, bone_id, line, mold)
    else fail calls.invalid("That mold has no casts left. If it's still good, revise it first.")
  seen.check_unchanged(next, "The next pour on this mold has changed. Check it and record again.")

  line.record(mold, Pour { outcome, note, preparator_id: tx.user_id, at: tx.now })
  history.save_line(edit db, edit tx, bone_id, line)
  proof ledger.casting_keeps_balance(old db, db, bone_id)
}

pub data LoggedPour {
  mold: Int,
  number: Int,
  outcome: Outcome,
  note: Text,
  preparator: Text,
  at: Moment,
}

// Newest first.
export query log(_: Staff, db: State, bone_id: Text) -> List<LoggedPour> {
  var pours = List<LoggedPour>()
  for position, mold in access.line(db, bone_id).molds {
    for earlier, pour in mold.pours {
      pours.push(LoggedPour {
        mold: position,
        number: earlier + 1,
        outcome: pour.outcome,
        note: pour.note,
        preparator: account.name_of(db, pour.preparator_id),
        at: pour.at,
      })
    }
  }

  pours.sorted_by(pour => pour.at).reversed()
}
