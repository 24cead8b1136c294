// What became of one of a mold's casts, or what's planned for it.
pub table CastUse | label: Str {
  good            | "Poured"
  failed          | "Failed"
  study           | "Study order"
  saved           | "Saved for research"
  display         | "Display order"
  free            | "Free"
  lost            | "Never poured"
}
