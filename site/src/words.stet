// How things are worded on more than one screen. share/item_words.stet has what the server says
// too.
import locale
import /share/bone { Dollars }
import /share/item_words
import /src/strips { Strip }
import /src/tracking { ItemSummary }

pub fn dollars(amount: Dollars) -> Text { locale.money(amount, "AUD") }

// People count molds from 1.
pub fn mold(position: Int) -> Text { "Mold {position + 1}" }

pub fn life_left(strip: Strip) -> Text {
  if strip.is_retired { return "Retired" }
  if strip.left == 0 { return "Worn out" }
  sharp = if strip.sharp_left == 0 { "none" } else { "{strip.sharp_left}" }
  "{item_words.casts(strip.left)} left, {sharp} sharp"
}

pub fn stock(available: Int) -> Text {
  if available == 0 { "Waiting list" } else { "{available} available" }
}

pub fn cast(position: Int, number: Int) -> Text { "{mold(position)}, cast {number}" }

pub fn item_name(item: ItemSummary) -> Text { item_words.name(item.bone, item.item.quality) }

pub fn contents(item: ItemSummary) -> Text {
  item_words.counted(item.quantity, item.bone, item.item.quality)
}

// Such as "1 made, 2 waiting".
pub fn tally(items: [ItemSummary]) -> Text {
  counts = [
    (items.sum(it => it.sent), "sent"),
    (items.sum(it => it.made), "made"),
    (items.sum(it => it.booked), "to pour"),
    (items.sum(it => it.waiting), "waiting"),
  ]
  counts.filter(it => it.0 > 0).map(it => "{it.0} {it.1}").join(", ")
}
