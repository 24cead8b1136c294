// What the preparator says about a mold when listing it.

pub type ExpectedCasts = Int where 1 <= it <= 200, "Enter a number from 1 to 200."
pub type SharpCasts = Int where 0 <= it <= 200, "Enter a number from 0 to 200."

// Casts are numbered from 1, and those up to `sharp` are good enough for study. While a mold
// `saves_sharp`, display orders can't have them even if no researcher has asked yet.
pub data Limits { expected: ExpectedCasts, sharp: SharpCasts, saves_sharp: Bool = true }
  where sharp <= expected, "A mold can't have more sharp casts than casts."
