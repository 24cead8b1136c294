// Whether anyone is kept waiting for nothing. This is worked out from the brief, by cast numbers,
// and doesn't share the booking code's sums, so that a slip in those can't change the rule too.
part of line

pub fn Line.has_no_needless_wait(self) -> Bool {
  not @waits_needlessly(:study) and not @waits_needlessly(:display)
}

fn Line.waits_needlessly(self, quality: Quality) -> Bool {
  (@has_spare_for(quality) or @has_mold_for(quality)) and @has_waiting(quality)
}

fn Line.has_waiting(self, quality: Quality) -> Bool {
  any _, request in @requests { request.place is :waiting and request.quality == quality }
}

// A sharp cast will do for study. Any will do for display, unless its mold is saving it.
fn Line.has_spare_for(self, quality: Quality) -> Bool {
  @drawer.any(cast => {
    match quality {
      :study => cast.number <= @molds[cast.mold].limits.sharp
      :display =>
        cast.number > @molds[cast.mold].limits.sharp or not @molds[cast.mold].limits.saves_sharp
    }
  })
}

fn Line.has_mold_for(self, quality: Quality) -> Bool {
  any at, mold in @molds { fits_one_more(mold, @load(at), quality) }
}

// With one more, the last study cast would still be sharp, and the last of all within the mold.
fn fits_one_more(mold: Mold, load: Load, quality: Quality) -> Bool {
  study = load.study + Int(quality is :study)
  display = load.display + Int(quality is :display)
  last_study = mold.pours.size + study
  last_closed = if mold.limits.saves_sharp {
    max(last_study, mold.limits.sharp)
  } else {
    last_study
  }

  not mold.is_retired
    and (study == 0 or last_study <= mold.limits.sharp)
    and last_closed + display <= mold.limits.expected
}
