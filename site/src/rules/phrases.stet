// Reads the phrases that say when a purchase was made, and how long it should count for. Each
// function looks at the start of some words' keys, which are in lowercase.
import time { Date }
import ./money { is_symbol }

const weekday_names: List<Text> = [
  "monday", "tuesday", "wednesday", "thursday", "friday", "saturday", "sunday",
]

const number_names: List<Text> = [
  "one", "two", "three", "four", "five", "six", "seven", "eight", "nine", "ten",
]

// A phrase of `size` words, which stands for a number of days.
pub data Phrase { size: Int, days: Int }

// Reads a phrase such as "over a week", "across 3 days" or "over the next month".
pub fn spread(words: [Text]) -> Phrase? {
  match words {
    ["over" | "across", "the", "next", unit, ..] if unit_days(unit) is some(days) => Phrase {
      size: 4,
      days,
    }
    ["over" | "across", "the", "next", count, unit, ..] => Phrase {
      size: 5,
      days: try days_in(count, unit),
    }
    ["over" | "across" | "for", count, unit, ..] => Phrase {
      size: 3,
      days: try days_in(count, unit),
    }
    else => none
  }
}

// Reads a phrase such as "yesterday" or "on March 3", as a number of days before today.
pub fn days_ago(words: [Text], today: Date) -> Phrase? {
  if words is ["on", ..] and bare_days_ago(words[1..], today) is some(phrase) {
    return Phrase { ..phrase, size: phrase.size + 1 }
  }

  bare_days_ago(words, today)
}

pub fn spread_or_day(words: [Text], today: Date) -> Phrase? {
  spread(words) else days_ago(words, today)
}

// Reads a date, with any weekday that's straight before or after it.
pub fn date(words: [Text], today: Date) -> Phrase? {
  start = match words {
    ["last", name, ..] if is_weekday(name) => 2
    [name, ..] if is_weekday(name) => 1
    else => 0
  }

  var phrase = try calendar_date(words[start..], today)
  phrase.size += start
  if words.get(phrase.size) is some(name) and is_weekday(name) { phrase.size += 1 }
  phrase
}

// Reads a date only if it's given with a weekday that isn't its own.
pub fn date_with_wrong_weekday(words: [Text], today: Date) -> Phrase? {
  phrase = try date(words, today)
  is_wrong = words[..phrase.size].any(
    word => days_since(word, today) is some(days) and days != phrase.days.floor_mod(7)
  )
  if is_wrong { phrase } else { none }
}

// Reads a date only if a year follows it. A currency sign makes that number an amount, even if it's
// set apart.
pub fn date_with_year(words: [Text], today: Date) -> Phrase? {
  phrase = try date(words, today)
  rest = words[phrase.size..]
  has_year =
    rest is [number, ..] and is_near_year(number, today) and not is_symbol(rest.get(1) else "")
  if has_year { Phrase { ..phrase, size: phrase.size + 1 } } else { none }
}

// Whether all that a comma between these words parts is a date from its weekday or its year.
pub fn meet_in_date(before: [Text], after: [Text], today: Date) -> Bool {
  (last, next) = (before.last() else return false, after.first() else return false)
  if is_weekday(last) and calendar_date(after, today) is not none { return true }
  (is_weekday(next) or is_near_year(next, today))
    and [1, 2, 3].any(
      size => size <= before.size and date(before[before.size - size..], today)?.size == size
    )
}

fn bare_days_ago(words: [Text], today: Date) -> Phrase? {
  if date(words, today) is some(phrase) { return phrase }
  match words {
    ["today" | "tonight", ..] => Phrase { size: 1, days: 0 }
    ["this", "morning" | "afternoon" | "evening", ..] => Phrase { size: 2, days: 0 }
    ["yesterday", ..] => Phrase { size: 1, days: 1 }
    ["last", "night", ..] => Phrase { size: 2, days: 1 }
    ["day", "before", "yesterday", ..] => Phrase { size: 3, days: 2 }
    ["last", "week", ..] => Phrase { size: 2, days: 7 }
    ["tomorrow", ..] => Phrase { size: 1, days: -1 }
    ["next", "week", ..] => Phrase { size: 2, days: -7 }
    ["next", name, ..] => Phrase { size: 2, days: (try days_since(name, today)) - 7 }
    ["last", name, ..] => Phrase { size: 2, days: ((try days_since(name, today)) + 6) % 7 + 1 }
    [count, unit, "ago", ..] => Phrase { size: 3, days: try days_in(count, unit) }
    [word, ..] => Phrase { size: 1, days: try days_since(word, today) }
    [] => none
  }
}

fn calendar_date(words: [Text], today: Date) -> Phrase? {
  if Date.parse(try words.first()) is some(day) {
    return Phrase { size: 1, days: time.days_between(day, today) }
  }

  [first, second, ..] = words else return none

  // In "4 mar 2", the month goes with the number after it, which leaves 4 as the amount.
  if words is [_, _, third, ..] and nearest(second, third, today) is not none { return none }
  day = nearest(first, second, today) else try nearest(second, first, today)
  Phrase { size: 2, days: time.days_between(day, today) }
}

// A date with no year is the nearest one, so "dec 30" still works in January.
fn nearest(month_name: Str, day_number: Str, today: Date) -> Date? {
  month =
    (try time.month_names.find_where(name => is_short_for(month_name, name.lower_ascii()))) + 1
  day = try without_ordinal(day_number).parse_digits(10)
  dates = [-1, 0, 1].filter_map(years => Date.of(today.year + years, month, day))
  dates.min_by(date => time.days_between(date, today).abs())
}

fn without_ordinal(word: Str) -> Str {
  for ending in ["st", "nd", "rd", "th"] {
    if word.strip_suffix(ending) is some(digits) { return digits }
  }

  word
}

fn days_since(weekday: Str, today: Date) -> Int? {
  index = try weekday_names.find_where(name => is_short_for(weekday, name))
  (today.weekday() - 1 - index).floor_mod(7)
}

fn is_weekday(word: Str) -> Bool { weekday_names.any(name => is_short_for(word, name)) }

fn is_near_year(word: Str, today: Date) -> Bool {
  [-1, 0, 1].any(years => word == "{today.year + years}")
}

fn is_short_for(word: Str, name: Str) -> Bool { word.size >= 3 and name.starts_with(word) }

fn days_in(count: Str, unit: Str) -> Int? {
  (try read_count(count)).checked_mul(try unit_days(unit))
}

fn read_count(word: Str) -> Int? {
  if word is "a" | "the" | "this" { return 1 }
  if number_names.find_where(name => name == word) is some(index) { return index + 1 }
  word.parse_digits(10)
}

table unit_days(unit: Str) -> Int? {
  "day" or "days"     => 1
  "week" or "weeks"   => 7
  "fortnight"         => 14
  "month" or "months" => 30
  else                => none
}
