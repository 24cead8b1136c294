// One rubber mold, and the arithmetic of what's left in it. Its casts come out in order, so a
// cast's number is its place in the mold's life, and a failed pour takes a number like any other.
import /share/bone { Quality }
import /share/mold_limits { Limits }

pub type Outcome = good | failed

pub data Pour { outcome: Outcome, note: Text = "", preparator_id: Text, at: Moment }

// The pours aren't counted anywhere else, so none can be recorded without using up a cast.
pub data Mold { limits: Limits, pours: List<Pour> = [], is_retired: Bool = false }
  where pours.size <= limits.expected

// How many casts of each quality are booked on a mold.
pub data Load { study: Size = 0, display: Size = 0 }

pub fn Mold.used(self) -> Size { @pours.size }

pub fn Mold.left(self) -> Size {
  if @is_retired { 0 } else { @limits.expected - @used() }
}

pub fn Mold.sharp_left(self) -> Size { min(@left(), max(0, @limits.sharp - @used())) }

// How many of the casts that are left are closed to display orders.
pub fn Mold.saved_left(self) -> Size {
  if @limits.saves_sharp { @sharp_left() } else { 0 }
}

pub fn Mold.failures(self) -> Size { @pours.count(pour => pour.outcome is :failed) }

// Every study cast needs a sharp one, and no display cast may have one that's saved.
pub fn Mold.can_hold(self, study: Size, display: Size) -> Bool {
  claim if result and study > 0 { @pours.size + study <= @limits.sharp }
  claim if result { @pours.size + study + display <= @limits.expected }
  claim if result and @is_retired { study + display == 0 }

  study <= @sharp_left() and max(study, @saved_left()) + display <= @left()
}

// How many more casts of one quality could be booked beside `load`.
pub fn Mold.room_for(self, quality: Quality, load: Load) -> Size {
  require @can_hold(load.study, load.display)
  claim every more in 0..=200 {
    (more <= result) == match quality {
      :study => @can_hold(load.study + more, load.display)
      :display => @can_hold(load.study, load.display + more)
    }
  }

  match quality {
    :study => min(@sharp_left(), @left() - load.display) - load.study
    :display => @left() - max(load.study, @saved_left()) - load.display
  }
}

// Whether the mold can do less than it could `earlier`, for a reason other than a good pour.
pub fn Mold.has_worn_since(self, earlier: Mold) -> Bool {
  // Only this claim would notice if the rules excused too much.
  claim if result {
    @pours.count(it => it.outcome == :failed) > earlier.pours.count(it => it.outcome == :failed)
      or not (@limits.expected >= earlier.limits.expected and @limits.sharp >= earlier.limits.sharp)
      or (@is_retired, earlier.is_retired) == (true, false)
  }

  @failures() > earlier.failures()
    or @limits.expected < earlier.limits.expected
    or @limits.sharp < earlier.limits.sharp
    or (@is_retired and not earlier.is_retired)
}

// The most casts that its wear since `earlier` could have cost: one for each failed pour, and one
// for each that was taken off its numbers.
pub fn Mold.wear_since(self, earlier: Mold) -> Int {
  // Only this claim would notice if a failure excused too much.
  claim if @limits == earlier.limits and @is_retired == earlier.is_retired {
    result
      == @pours.count(it => it.outcome == :failed)
        - earlier.pours.count(it => it.outcome == :failed)
  }

  if @is_retired and not earlier.is_retired { return earlier.left() }
  lowered = max(earlier.limits.expected - @limits.expected, earlier.limits.sharp - @limits.sharp)
  @failures() - earlier.failures() + max(0, lowered)
}

// The fewest casts of each quality that have to go before it can hold the rest of `load`.
pub fn Mold.excess(self, load: Load) -> Load {
  claim result.study <= load.study and result.display <= load.display
  claim @can_hold(load.study - result.study, load.display - result.display)
  claim result.study == 0 or not @can_hold(load.study - result.study + 1, 0)
  claim result.display == 0
    or not @can_hold(load.study - result.study, load.display - result.display + 1)

  study_kept = min(load.study, @sharp_left())
  display_kept = min(load.display, @left() - max(study_kept, @saved_left()))
  Load { study: load.study - study_kept, display: load.display - display_kept }
}

// Whether a good cast has come out with a number past `after` and no later than `through`.
pub fn Mold.has_cast_between(self, after: Int, through: Int) -> Bool {
  any i, pour in @pours { pour.outcome is :good and after < i + 1 <= through }
}

// Whether this could be a later state of `earlier`. It has the same pours so far, and the sharp
// limit hasn't crossed a good one in either direction.
pub spec fn Mold.follows(self, earlier: Mold) -> Bool {
  @used() >= earlier.used()
    and @pours[..earlier.used()] == earlier.pours
    and not earlier.has_cast_between(@limits.sharp, earlier.limits.sharp)
    and not earlier.has_cast_between(earlier.limits.sharp, @limits.sharp)
}
