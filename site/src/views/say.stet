// Puts amounts and days into words.
import locale
import time { Date }
import ../rules/carry { Carry }
import ../rules/usuals { Usual }
import ../state

pub fn money(cents: Int) -> Text {
  locale.money_minor(cents, state.diary?.currency.code else "USD")
}

pub fn date(day: Date) -> Text {
  if time.days_between(day, state.today).abs() > 180 { return locale.date(day) }
  "{locale.date(day, :short_weekday)}, {locale.date(day, :month_and_day)}"
}

// This reads well after a word such as "due".
pub fn when(day: Date) -> Text {
  match time.days_between(state.today, day) {
    -1 => "yesterday"
    0 => "today"
    1 => "tomorrow"
    else => date(day)
  }
}

pub fn on_day(day: Date) -> Text {
  if time.days_between(state.today, day).abs() <= 1 { when(day) } else { "on {date(day)}" }
}

// Says how far a payment is carried.
pub fn reach(carry: Carry) -> Text {
  if carry.last_paid == carry.last.amount { return "through {when(carry.last.day)}" }
  "as far as {money(carry.last_paid)} of the one due {when(carry.last.day)}"
}

pub fn usual(it: Usual) -> Text {
  priced = "{it.name} {money(it.price)}"
  if it.spread == 1 { priced } else { "{priced} over {it.spread} days" }
}
