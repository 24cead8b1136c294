// Steps that the line's proofs share. None of this runs.
part of line

// Finding people places breaks no promise that had been kept until then.
proof fn filling_keeps_promises(first: Line, shed: Line, filled: Line) {
  require filled.improves_on(shed)
  require shed.keeps_promises_of(first) and shed.keeps_requests_of(first)
  claim filled.keeps_promises_of(first)
  claim filled.keeps_requests_of(first)
}

// Finding people places doesn't push anyone else off.
proof fn filling_pushes_none_off(
  first: Line,
  shed: Line,
  filled: Line,
  mold: Size,
  quality: Quality,
) {
  require filled.improves_on(shed)
  claim pushed_off(first.requests, filled.requests, mold, quality)
    <= pushed_off(first.requests, shed.requests, mold, quality)
}

proof fn one_more_is_pushed_off(
  first: Map<Int, Request>,
  before: Map<Int, Request>,
  after: Map<Int, Request>,
  id: Int,
  mold: Size,
  quality: Quality,
) {
  require first.get(id)?.place == :booked(mold) and before.get(id) == first.get(id)
  require after.get(id)?.place == :waiting
  require every other: Int { other == id or after.get(other) == before.get(other) }
  claim pushed_off(first, after, mold, quality)
    == pushed_off(first, before, mold, quality) + Int(first[id].quality == quality)

  if first.position(id) is some(at) {
    count_differs_at(
      first.entry_list(),
      at,
      it => it.value.is_booked(mold, quality) and has_left(after.get(it.key)?.place, mold),
      it => it.value.is_booked(mold, quality) and has_left(before.get(it.key)?.place, mold),
    )
  }
}
