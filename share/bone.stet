// A bone that the site sells casts of. Everything about it is public.

// A form shows the message that follows each `where`.
pub type Name = Text
  where not it.is_blank() and it.char_count() <= 80, "Enter a name of up to 80 characters."

pub type Description = Text where it.char_count() <= 1_000, "Keep it to 1,000 characters."

// Australian dollars.
pub type Dollars = Decimal(2)
pub type Price = Dollars where 0 <= it <= 100_000, "Enter a price from $0 to $100,000."

pub table Quality | label: Str {
  study           | "Study"
  display         | "Display"
}

// This chooses the bone's drawing.
pub table Shape | label: Str {
  skull         | "Skull"
  jaw           | "Jaw"
  tooth         | "Tooth"
  vertebra      | "Vertebra"
  limb          | "Limb bone"
  claw          | "Claw"
}

pub data Bone {
  name: Name,
  species: Name,
  shape: Shape = :skull,
  description: Description = "",
  study_price: Price,
  display_price: Price,
  is_on_sale: Bool = true,
}

pub fn Bone.price(self, quality: Quality) -> Price {
  match quality {
    :study => @study_price
    :display => @display_price
  }
}
