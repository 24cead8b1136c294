// What the preparator does to molds and to the casts that are on the site.
import calls { Edit }
import server/backend { Staff, Tx }
import ../share/mold_limits { Limits }
import ./access
import ./casting/line { Cast, Line }
import ./history
import ./ledger
import ./state { State }

pub data Setup { limits: Limits, is_retired: Bool }

// What a revision does that the preparator has to be shown first: how many accepted casts it pushes
// off the mold, and how many sharp casts it takes out of the drawer.
pub data Effects { pushed_off: Int = 0, sharp_given: Int = 0 }

export mutation add(_: Staff, edit db: State, edit tx: Tx, bone_id: Text, limits: Limits) {
  var line = access.line(db, bone_id)
  line.add_mold(limits)
  history.save_line(edit db, edit tx, bone_id, line)
  proof ledger.casting_keeps_balance(old db, db, bone_id)
}

// A revision that would be refused has none.
export query effects_of(_: Staff, db: State, bone_id: Text, mold: Size, setup: Setup) -> Effects {
  before = line_with_mold(db, bone_id, mold)
  var after = copy before
  after.revise(mold, setup.limits, setup.is_retired) catch _ { return Effects {} }
  Effects {
    pushed_off: after.pushed_off_since(before),
    sharp_given: after.sharp_given_since(before),
  }
}

export mutation revise(
  _: Staff,
  edit db: State,
  edit tx: Tx,
  bone_id: Text,
  mold: Size,
  shown: Effects,
  change: Edit<Setup>,
) -> Setup {
  // Display orders get no more of the drawer's sharp casts than the preparator was shown.
  claim if succeeds {
    ledger.line_of(db, bone_id).spent_on_display_since(ledger.line_of(old db, bone_id))
      <= shown.sharp_given
  }

  before = line_with_mold(db, bone_id, mold)
  saved = before.molds[mold]
  setup = change.over(Setup { limits: saved.limits, is_retired: saved.is_retired })

  var line = copy before
  line.revise(mold, setup.limits, setup.is_retired) catch refusal {
    fail calls.invalid(explain(refusal))
  }

  if line.pushed_off_since(before) > shown.pushed_off {
    fail calls.invalid("That would push off more casts than you were shown. Check and save again.")
  }

  if line.sharp_given_since(before) > shown.sharp_given {
    fail calls.invalid(
      "More sharp casts would leave the drawer than you were shown. Check and save again."
    )
  }

  history.save_line(edit db, edit tx, bone_id, line)
  proof ledger.casting_keeps_balance(old db, db, bone_id)
  setup
}

fn line_with_mold(db: State, bone_id: Str, mold: Size) -> Line {
  line = access.line(db, bone_id)
  if mold >= line.molds.size { fail calls.not_found("There's no such mold.") }
  line
}

table explain(refusal: line.BadRevision) -> Str {
  :fewer_than_poured => "More casts than that have already been poured."
  :unsharpens_a_cast => "The sharp limit can't go below a cast that has already come out sharp."
  :sharpens_a_cast   => "The sharp limit can't take in a cast that has already come out soft."
  :takes_promised    => "That would save casts that are already promised to display orders."
}

// For a cast that has broken, or that was recorded as good by mistake.
export mutation write_off(
  _: Staff,
  edit db: State,
  edit tx: Tx,
  bone_id: Text,
  mold: Size,
  number: Size,
) {
  var line = access.line(db, bone_id)
  if not line.write_off(Cast { mold, number }) {
    fail calls.invalid("That cast has already been sent or written off.")
  }

  history.save_line(edit db, edit tx, bone_id, line)
  proof ledger.casting_keeps_balance(old db, db, bone_id)
}
