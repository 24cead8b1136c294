// How things are worded on more than one screen.
import locale
import ../../share/bone { Dollars }

pub fn dollars(amount: Dollars) -> Text { locale.money(amount, "AUD") }
