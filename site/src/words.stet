// How things are worded on more than one screen.
import locale
import /share/bone { Dollars }
import /src/strips { Strip }

pub fn dollars(amount: Dollars) -> Text { locale.money(amount, "AUD") }

pub fn casts(count: Int) -> Text { count.with_noun("cast", "casts") }

// People count molds from 1.
pub fn mold(position: Int) -> Text { "Mold {position + 1}" }

pub fn life_left(strip: Strip) -> Text {
  if strip.is_retired { return "Retired" }
  if strip.left == 0 { return "Worn out" }
  sharp = if strip.sharp_left == 0 { "none" } else { "{strip.sharp_left}" }
  "{casts(strip.left)} left, {sharp} sharp"
}

pub fn stock(available: Int) -> Text {
  if available == 0 { "Waiting list" } else { "{available} left" }
}
