// Takes apart a short line such as "groceries 84.20 yesterday over a week".
import time { Date }
import ./entry { Spread }
import ./money { Amount, read_amount }
import ./phrases { Phrase }

const income_openings: List<Text> = ["got paid", "received", "refund", "earned", "sold"]

pub data Line { note: Text, amount: Amount?, day: Date, spread: Spread?, is_income: Bool }

pub table Problem | message: Str {
  no_amount       | "Add how much it was, as in “coffee 4.50”."
  unclear_amount  | "Which number is the amount? Jot one purchase a line, with its cents, as in 9.00."
  not_yet         | "That day hasn't come yet. To set money aside for it, add it as a bill."
  bad_spread      | "A purchase can count across 1 to 366 days."
  bad_day         | "That day isn't in the calendar."
}

pub fn read_line(text: Str, today: Date) -> Line fails Problem {
  var words = text.words().list().map(word => without_punctuation(word))
  spread = take_spread(edit words)
  day = take_day(edit words, today)
  has_plus = take_plus(edit words)
  amount = take_amount(edit words)
  note = tidy_note(words)
  is_income =
    has_plus or income_openings.any(opening => "{note.lower_ascii()} ".starts_with("{opening} "))
  Line { note, amount, day, spread, is_income }
}

fn take_spread(edit words: List<Text>) -> Spread? {
  days = take_phrase(edit words, 0, rest => phrases.spread(rest)) else return none
  Spread.of(days) else fail Problem.bad_spread
}

fn take_day(edit words: List<Text>, today: Date) -> Date {
  // A line that opens with "sun" or "sat" is likelier to be about sun cream or a sat nav.
  from = if words.first()?.lower_ascii() is some("sun" | "sat") { 1 } else { 0 }
  days_ago = take_phrase(edit words, from, rest => phrases.days_ago(rest, today)) else 0
  if days_ago < 0 { fail Problem.not_yet }
  today.plus_days(0 - days_ago) else fail Problem.bad_day
}

// Removes the first phrase that `find` knows, and returns its number of days.
fn take_phrase(edit words: List<Text>, from: Int, find: fn([Str]) -> Phrase?) -> Int? {
  lowercase = words.join(" ").lower_ascii()
  keys = lowercase.words().list()
  for at in from..keys.size {
    phrase = find(keys[at..]) else continue
    words.remove_range(at, at + phrase.size)
    return phrase.days
  }

  none
}

// A plus means money coming in if it's on the amount or opens the line, but not in "fish + chips".
fn take_plus(edit words: List<Text>) -> Bool {
  for at, edit word in words {
    rest: Text = word.strip_prefix("+") else continue
    if at == 0 or read_amount(rest) is not none {
      word = rest
      return true
    }
  }

  false
}

fn take_amount(edit words: List<Text>) -> Amount? {
  numbers = List.filled_by(words.size, at => at).filter(at => read_amount(words[at]) is not none)

  // A currency sign or cents sets the amount apart from a number such as that in "bus 42".
  marked = numbers.filter(at => words[at].parse_digits(10) is none)
  position = match (marked[..], numbers[..]) {
    (_, []) => return none
    ([at], _) | ([], [at]) => at
    // A number that opens the line is a quantity, as in "2 coffees 9".
    ([], [0, at]) if at == words.size - 1 and words[at - 1] != "for" => at
    else => fail Problem.unclear_amount
  }

  read_amount(words.remove(position))
}

// Drops the little words that only joined the amount on, as in "spent 12 on lunch".
fn tidy_note(words: [Text]) -> Text {
  first = words.find_where(word => not is_filler(word)) else return ""
  last = words.find_last_where(word => not is_filler(word)) else first
  note = words[first..last + 1].join(" ")
  initial = note.first_bytes(1)
  initial.upper_ascii() + note[initial.size..]
}

fn is_filler(word: Str) -> Bool {
  word.lower_ascii() is "" | "a" | "an" | "at" | "for" | "on" | "spent" | "bought" | "-" | "$" | "€"
    | "£"
}

fn without_punctuation(word: Str) -> Text {
  for mark in [",", ".", ":", "!"] {
    if word.size > 1 and word.strip_suffix(mark) is some(bare) { return bare }
  }

  word
}
