// The order in which a mold's casts will be poured, which gives each booked request its number.
part of line

// A cast that's still to be poured. One with no request is saved for research, and will go in the
// drawer unless a study order claims it first.
pub data Slot { number: Int, request_id: Int? }

// The casts that are spoken for, from the next pour on. Any after these are free.
pub fn Line.sequence(self, mold: Size) -> List<Slot> {
  require mold < @molds.size
  spec limits = @molds[mold].limits

  // The numbers run on from the last pour, so none is given out twice, and stay within the mold.
  claim every i, slot in result {
    slot.number == @molds[mold].pours.size + 1 + i and slot.number <= limits.expected
  }

  // A study cast is never past the sharp limit, and a display cast is never one that's saved.
  claim every slot in result {
    if slot.request_id is some(id) {
      @requests.get(id) is some(request)
        and request.place == :booked(mold)
        and match request.quality {
          :study => slot.number <= limits.sharp
          :display => not limits.saves_sharp or slot.number > limits.sharp
        }
    }
  }

  // Nobody who is booked is left out.
  claim every id, request in @requests {
    if request.place == :booked(mold) {
      any slot in result { slot.request_id == id }
    }
  }

  // Nobody has two numbers.
  claim every i, slot in result {
    every earlier in result[..i] {
      slot.request_id is none or slot.request_id != earlier.request_id
    }
  }

  // Nobody is poured before an urgent cast unless they're urgent too, or it's a display cast that
  // has to stay past the sharp limit and theirs is for study.
  claim every i, slot in result {
    every earlier in result[..i] {
      if slot.request_id is some(id) and earlier.request_id is some(other) {
        not @requests[id].is_urgent
          or @requests[other].is_urgent
          or (@requests[id].quality is :display
            and @requests[other].quality is :study
            and slot.number > limits.sharp)
      }
    }
  }

  (early, late) = @split_bookings(mold)
  late_start = max(early.size, @molds[mold].saved_left())
  List.filled_by(late_start + late.size, i => Slot {
    number: @molds[mold].used() + 1 + i,
    request_id: if i < late_start { early.get(i) } else { late[i - late_start] },
  })
}

// The requests that are poured before any unclaimed saved casts, and those that come after. An
// urgent display request only joins the study requests if there's a sharp cast to spare for it.
fn Line.split_bookings(self, mold: Size) -> (List<Int>, List<Int>) {
  require mold < @molds.size
  claim @has_urgent_first(result.0) and @has_urgent_first(result.1)

  // An urgent request is only late if every sharp cast is spoken for, and none that's early could
  // give way to it.
  claim every id in result.1 {
    if @requests[id].is_urgent {
      max(result.0.size, @molds[mold].saved_left()) == @molds[mold].sharp_left()
    }
  }

  claim every id in result.0 { @requests[id].is_urgent or @requests[id].quality is :study }

  (study, display) = (@booked_ids(mold, :study), @booked_ids(mold, :display))
  spare = @molds[mold].sharp_left() - max(study.size, @molds[mold].saved_left())
  joining = min(spare, display.find_where(id => not @requests[id].is_urgent) else display.size)
  (@in_turn(study + display[..joining]), display[joining..])
}

// The requests of one quality that are booked on a mold, in the order of their turns.
fn Line.booked_ids(self, mold: Size, quality: Quality) -> List<Int> {
  claim result.size == booked(@requests, mold, quality)
  claim every id in result {
    @requests.get(id) is some(request) and request.is_booked(mold, quality)
  }

  claim every id, request in @requests {
    if request.is_booked(mold, quality) { result.has(id) }
  }

  claim every i, id in result { not result[..i].has(id) }
  claim @has_urgent_first(result)

  var ids = List<Int>()
  for id, request in @requests {
    if request.is_booked(mold, quality) { ids.push(id) }
  }

  @in_turn(ids)
}
