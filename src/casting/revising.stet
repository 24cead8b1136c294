// The preparator's second thoughts about a mold, and casts that break after they're made.
part of line

pub type BadRevision =
  | fewer_than_poured  // More casts have been poured than it would expect.
  | unsharpens_a_cast  // A cast that came out sharp would stop counting as one.
  | sharpens_a_cast    // A cast that came out soft would count as sharp.
  | takes_promised     // It would save casts for research that display orders were promised.

// Changes a mold's numbers, retires it or brings it back.
pub fn Line.revise(edit self, mold: Size, limits: Limits, is_retired: Bool) {
  require mold < @molds.size
  claim @keeps_promises_of(old self) and @keeps_pours_of(old self)
  claim @sheds_fewest_since(old self) and @has_same_casts_as(old self)
  claim @keeps_requests_of(old self) and @owes_the_same_as(old self) and @honors_casts_of(old self)
  claim if fails { identical(self, old self) }
  claim if succeeds {
    @molds[mold].limits == limits
      and @molds[mold].is_retired == is_retired
      and @has_no_needless_wait()
  }

  // A display order only loses its place if it would have lost it with no more casts saved.
  claim if succeeds {
    pushed_off(old @requests, @requests, mold, :display)
      <= saving_no_more(@molds[mold], (old @molds)[mold].limits)
        .excess((old self).load(mold)).display
  }

  // It's only refused for a reason that's true.
  spec earlier = (old @molds)[mold]
  claim if fails :fewer_than_poured { limits.expected < earlier.pours.size }
  claim if fails :unsharpens_a_cast {
    any i, pour in earlier.pours {
      pour.outcome is :good and limits.sharp <= i < earlier.limits.sharp
    }
  }

  claim if fails :sharpens_a_cast {
    any i, pour in earlier.pours {
      pour.outcome is :good and earlier.limits.sharp <= i < limits.sharp
    }
  }

  claim if fails :takes_promised {
    limits.saves_sharp
      and (limits.sharp > earlier.limits.sharp or not earlier.limits.saves_sharp)
      and limits.sharp > earlier.pours.size + (old self).load(mold).study
      and limits.sharp + (old self).load(mold).display > limits.expected
  }

  was = copy @molds[mold]
  if limits.expected < was.used() { fail BadRevision.fewer_than_poured }
  if was.has_cast_between(limits.sharp, was.limits.sharp) { fail BadRevision.unsharpens_a_cast }
  if was.has_cast_between(was.limits.sharp, limits.sharp) { fail BadRevision.sharpens_a_cast }
  revised = Mold { limits, pours: was.pours, is_retired }

  // Wear may push display orders off, but saving more casts may not, even in the same revision.
  load = @load(mold)
  saves_more = revised.saved_left() > max(load.study, was.saved_left())
  if saves_more and revised.saved_left() + load.display > revised.left() {
    fail BadRevision.takes_promised
  }

  @refit(mold, revised)
  spec shed = self
  @fill_gaps()
  proof filling_keeps_promises(old self, shed, self)
  proof filling_pushes_none_off(old self, shed, self, mold, :study)
  proof filling_pushes_none_off(old self, shed, self, mold, :display)
}

spec fn saving_no_more(revised: Mold, earlier: Limits) -> Mold {
  Mold {
    ..revised,
    limits: Limits {
      expected: revised.limits.expected,
      sharp: min(revised.limits.sharp, earlier.sharp),
      saves_sharp: revised.limits.saves_sharp and earlier.saves_sharp,
    },
  }
}

// Forgets a cast that's broken. If it was made for a request, that looks for a place again, ahead
// of any that came later. Returns false if the cast isn't here, as when it has been sent.
pub fn Line.write_off(edit self, cast: Cast) -> Bool {
  claim @keeps_promises_of(old self) and identical(@molds, old @molds)
  claim if (old self).has_no_needless_wait() { @has_no_needless_wait() }
  claim @keeps_requests_of(old self) and @owes_the_same_as(old self) and @honors_casts_of(old self)
  claim result == ((old self).copies_of(cast) > 0) and @copies_of(cast) == 0
  claim every other: Cast {
    other == cast or @copies_of(other) == (old self).copies_of(other)
  }

  if @drawer.find(cast) is some(at) {
    _ = @drawer.remove(at)
    return true
  }

  id = @requests.keys().first_where(id => @requests[id].place == :made(cast)) else return false
  @requests[id].place = :waiting
  prove not @has_cast(cast)
  spec shed = self
  @fill_gaps()
  proof filling_keeps_promises(old self, shed, self)
  true
}
