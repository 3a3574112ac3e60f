// How amounts and dates are written.
import locale
import time
import ../../share/terms { Usd }

// Whole amounts leave out their cents.
pub fn dollars(amount: Usd) -> Text {
  locale.money(amount, "USD", decimals: if amount.units % 100 == 0 { 0 } else { 2 })
}

pub fn vote_by(last_day: time.Date) -> Text { "Vote by {locale.date(last_day)}" }
