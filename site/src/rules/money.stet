// Money is counted in whole cents everywhere, so nothing is ever rounded away.
import json { Json }

// Anything from a billion up is taken for a slip of the finger. The limit also keeps every total
// far from overflowing.
const max_cents = 99_999_999_999
const symbols: List<Text> = ["$", "€", "£", "₹"]

pub type Amount = Int where 0 <= it <= max_cents

// A balance is below zero when the account is overdrawn.
pub type Balance = Int where -max_cents <= it <= max_cents

pub table Currency | code: Str | label: Str {
  usd              | "USD"     | "US dollar"
  eur              | "EUR"     | "Euro"
  gbp              | "GBP"     | "British pound"
  cad              | "CAD"     | "Canadian dollar"
  aud              | "AUD"     | "Australian dollar"
  inr              | "INR"     | "Indian rupee"
}

pub Currency is Json

// Reads an amount as people type one, such as "4", "$4.5", "4,50€" or "1,200.00".
pub fn read_amount(text: Str) -> Amount? {
  (whole, fraction) = split_at_decimal_mark(without_symbol(text.trim()))
  if whole.is_empty() and fraction.is_empty() { return none }
  if fraction.size > 2 { return none }

  units = if whole.is_empty() { 0 } else { try read_grouped(whole) }
  cents = try fraction.pad_end(2, fill: '0').parse_digits(10)
  if units > max_cents { return none }
  Amount.of(units * 100 + cents)
}

pub fn read_balance(text: Str) -> Balance? {
  if text.trim().strip_prefix("-") is some(owed) { return Balance.of(0 - (try read_amount(owed))) }
  Balance.of(try read_amount(text))
}

// Writes cents for a field that will be read again, so it has no symbol and no grouping.
pub fn plain(cents: Int) -> Text {
  sign = if cents < 0 { "-" } else { "" }
  "{sign}{cents.abs() / 100}.{(cents.abs() % 100).zero_pad(2)}"
}

pub fn is_symbol(word: Str) -> Bool { symbols.has(word) }

fn without_symbol(text: Str) -> Str {
  for symbol in symbols {
    if text.strip_prefix(symbol) is some(rest) { return rest }
    if text.strip_suffix(symbol) is some(rest) { return rest }
  }

  text
}

// A comma is a decimal mark only if too few digits follow it to be a group of thousands.
fn split_at_decimal_mark(text: Str) -> (Str, Str) {
  if text.cut_last('.') is (whole, some(fraction)) { return (whole, fraction) }
  if text.cut_last(',') is (whole, some(fraction)) and fraction.size < 3 {
    return (whole, fraction)
  }

  (text, "")
}

fn read_grouped(digits: Str) -> Int? {
  groups = digits.split(',').list()
  if groups[0].is_empty() or groups[1..].any(group => group.size != 3) { return none }
  digits.replace(",", "").parse_digits(10)
}
