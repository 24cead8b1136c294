import ../samples { sample_pour }

// A mold of ten casts, of which four are sharp.
fn mold_after(outcomes: [Outcome], saves_sharp: Bool = false) -> Mold {
  Mold {
    limits: Limits { expected: 10, sharp: 4, saves_sharp },
    pours: outcomes.map(it => sample_pour(it)),
  }
}

test "a failed pour uses up a cast, as a good one does" {
  mold = mold_after([:good, each(:good, :failed), :failed])
  expect mold.left() == 7 and mold.sharp_left() == 1
}

test "a mold past its sharp limit only has room for display" {
  mold = mold_after(List.filled(5, Outcome.good), saves_sharp: each(true, false))
  expect mold.room_for(:study, Load {}) == 0 and mold.room_for(:display, Load {}) == 5
}

test "display orders can only have sharp casts that aren't saved" {
  load = Load { study: 1, display: 2 }
  expect mold_after([], saves_sharp: true).room_for(:display, load) == 4
  expect mold_after([], saves_sharp: false).room_for(:display, load) == 7
}

test "a study cast has no room if it would push a display cast off the end" {
  expect mold_after([]).room_for(:study, Load { display: 9 }) == 1
  expect mold_after([]).room_for(:study, Load { display: 10 }) == 0
}

test "a retired mold has no room" {
  retired = Mold { ..mold_after([:good]), is_retired: true }
  expect retired.room_for(each(:study, :display), Load {}) == 0
}

test "a mold wears by a failure, lower numbers or retiring, and by nothing else" {
  fresh = mold_after([])
  expect mold_after([:failed]).has_worn_since(fresh)
  expect Mold { ..fresh, is_retired: true }.has_worn_since(fresh)
  expect Mold { limits: Limits { ..fresh.limits, sharp: 3 } }.has_worn_since(fresh)
  expect Mold { limits: Limits { ..fresh.limits, expected: 9 } }.has_worn_since(fresh)
  expect not mold_after([:good]).has_worn_since(fresh)
  expect not mold_after([], saves_sharp: true).has_worn_since(fresh)
}

test "each failure, and each cast taken off a mold's numbers, is one cast of wear" {
  fresh = mold_after([])
  expect mold_after([:good, :failed, :failed]).wear_since(mold_after([:good, :failed])) == 1
  expect mold_after([:good], saves_sharp: true).wear_since(fresh) == 0
  expect Mold { limits: Limits { expected: 8, sharp: 1 } }.wear_since(fresh) == 3
  expect Mold { limits: Limits { expected: 7, sharp: 7 } }.wear_since(fresh) == 3
  expect Mold { ..fresh, is_retired: true }.wear_since(fresh) == 10
}
