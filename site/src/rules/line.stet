// Takes apart a short line such as "groceries 84.20 yesterday over a week".
import time { Date }
import unicode
import ./entry { Spread }
import ./money { Amount, is_symbol, read_amount }
import ./phrases
import ./words { Words, count_words, sides_of, without_closing_mark }

const income_openings: List<Text> = ["got paid", "received", "earned", "sold"]
const income_anywhere: List<Text> = ["refund", "refunded", "paid me"]
const around_a_sum = ascii_set(`()[]"?`)

pub data Line {
  note: Text,
  amount: Amount?,
  day: Date,
  spread: Spread?,
  // Most lines don't say which way the money went, and have neither of these.
  is_income: Bool,
  is_spending: Bool = false,
}

// A line with several of these is refused for the first. Only the diary can tell that a line needs
// an amount, so the last is left to readings.stet.
pub table Problem   | message: Str {
  sum               | "There's a + between two numbers. Jot the total, as in “dinner 23.50”."
  several_purchases | "That looks like more than one purchase. Jot one purchase a line."
  year              | "That looks like a year after the date. Leave it out, or if it's the amount, add its cents."
  bad_spread        | "A purchase can count across 1 to 366 days."
  wrong_weekday     | "That date isn't on that weekday. Correct one, or leave one out."
  not_yet           | "That day hasn't come yet. To set money aside for it, add it as a bill."
  bad_day           | "That day isn't in the calendar."
  unclear_amount    | "Which number is the amount? Jot one purchase a line, with its cents, as in 9.00."
  no_amount         | "Add how much it was, as in “coffee 4.50”."
}

// Takes out the spread, the day and then the amount, which leaves the note. Every refusal is here.
pub fn read_line(text: Str, today: Date) -> Line fails Problem {
  if has_sum(text) { fail Problem.sum }
  if has_several_purchases(text, today) { fail Problem.several_purchases }

  var words = Words(without_commas_in_dates(text, today))
  if words.has(keys => phrases.date_with_year(keys, today)) { fail Problem.year }

  length = words.take_days(phrases.spread)
  spread = if length is some(days) { Spread.of(days) else fail Problem.bad_spread } else { none }

  if words.has(keys => phrases.date_with_wrong_weekday(keys, today)) { fail Problem.wrong_weekday }
  from = first_place_for_day(words, today)
  days_ago = words.take_days(keys => phrases.days_ago(keys, today), from: from) else 0
  if days_ago < 0 { fail Problem.not_yet }
  day = today.plus_days(0 - days_ago) else fail Problem.bad_day

  var rest: List<Text> = words.written.map(word => Text(without_closing_mark(word)))
  has_plus = take_plus(edit rest)
  amount = match places_for_amount(rest) {
    [] => none
    [at] => read_amount(rest.remove(at))
    else => fail Problem.unclear_amount
  }

  note = tidy_note(rest)
  is_income = has_plus
    or income_openings.any(opening => "{note.lower_ascii()} ".starts_with("{opening} "))
    or says_money_came_back(text)
  is_spending =
    not is_income and rest.any(word => word.lower_ascii() is "paid" | "spent" | "bought" | "bill")
  Line { note, amount, day, spread, is_income, is_spending }
}

// Whether a + is directly between two numbers, each of which may have its currency sign set apart.
fn has_sum(text: Str) -> Bool {
  sides = sides_of('+', text)
  for at in 1..sides.size {
    before = sides[at - 1].written.last_where(word => not is_symbol(word)) else continue
    if not is_number(before.trim_start_chars(around_a_sum)) { continue }
    after = sides[at].written.first_where(word => not is_symbol(word)) else continue
    if pieces(after)[0].keys is [number] and is_number(number.trim_end_chars(around_a_sum)) {
      return true
    }
  }

  false
}

// Whether two pieces of a line are each a name followed by a number, once every day and spread is
// left out.
fn has_several_purchases(text: Str, today: Date) -> Bool {
  var count = 0
  for index, piece in pieces(text) {
    from = if index == 0 { first_place_for_day(piece, today) } else { 0 }
    telling = piece
      .keys_without(keys => phrases.spread_or_day(keys, today), from: from)
      .filter(word => not is_filler(word))
    last = telling.last() else continue
    if is_number(last) and telling.any(word => not is_number(word)) { count += 1 }
    if count == 2 { return true }
  }

  false
}

// Parts a line's words at each semicolon or "and", and at each comma that isn't inside an amount.
fn pieces(text: Str) -> List<Words> {
  var found = List<Words>()
  for side in sides_of(';', text) {
    found.push(Words(""))
    for word in side.written {
      for index, part in split_at_commas(word) {
        is_and = without_closing_mark(part).equals_no_case_ascii("and")
        if index > 0 or is_and { found.push(Words("")) }
        if part != "" and not is_and { found[found.size - 1].push(part) }
      }
    }
  }

  found
}

fn split_at_commas(word: Str) -> List<Str> {
  if not is_number(without_closing_mark(word)) { return word.split(',').list() }
  if word.strip_suffix(",") is some(amount) { [amount, ""] } else { [word] }
}

// The comma in "tue, mar 2" may have no space after it, or one on both sides.
fn without_commas_in_dates(text: Str, today: Date) -> Text {
  keys = Words(text.replace(",", " ")).keys
  var changed = "", at = 0
  for index, side in text.split(',').list() {
    if index > 0 {
      changed.add(if phrases.meet_in_date(keys[..at], keys[at..], today) { " " } else { "," })
    }

    changed.add(side)
    at += count_words(side)
  }

  changed
}

// A line that opens with "sun" or "sat" is likelier to be about sun cream or a sat nav, unless a
// date follows.
fn first_place_for_day(words: Words, today: Date) -> Int {
  is_name = words.keys.first() is some("sun" | "sat") and phrases.date(words.keys, today) is none
  if is_name { 1 } else { 0 }
}

// A plus means money coming in if it's on the amount or opens the line, but not in "fish + chips".
fn take_plus(edit words: List<Text>) -> Bool {
  for at, edit word in words {
    rest: Text = word.strip_prefix("+") else continue
    if at == 0 or read_amount(rest) is not none {
      word = rest
      return true
    }
  }

  false
}

// Lists where the amount may be. With more than one place, the line is unclear.
fn places_for_amount(words: [Text]) -> List<Int> {
  numbers = List.filled_by(words.size, at => at).filter(at => read_amount(words[at]) is not none)

  // A currency sign or cents sets the amount apart from a number such as that in "bus 42".
  marked = numbers.filter(at => words[at].parse_digits(10) is none)
  if not marked.is_empty() { return marked }

  // A number that opens the line is a quantity, as in "2 coffees 9".
  if numbers[..] is [0, at] and at == words.size - 1 and words[at - 1] != "for" { return [at] }
  numbers
}

// Each mark is made a word of its own, so "(refund)" counts and "paid, me" doesn't.
fn says_money_came_back(text: Str) -> Bool {
  var spaced = ""
  for char in text.chars {
    spaced.add(if unicode.is_word_char(char) { "{char.lower_ascii()}" } else { " {char} " })
  }

  line = spaced.words().list().join(" ")
  income_anywhere.any(saying => " {line} ".contains(" {saying} "))
}

// Drops the little words that only joined the amount on, as in "spent 12 on lunch".
fn tidy_note(words: [Text]) -> Text {
  first = words.find_where(word => not is_filler(word)) else return ""
  last = words.find_last_where(word => not is_filler(word)) else first
  note = words[first..last + 1].join(" ")
  initial = note.first_bytes(1)
  initial.upper_ascii() + note[initial.size..]
}

pub fn is_filler(word: Str) -> Bool {
  word.lower_ascii() is "" | "a" | "an" | "at" | "for" | "on" | "spent" | "bought" | "-" | "$" | "€"
    | "£"
}

fn is_number(word: Str) -> Bool { read_amount(word.trim_prefix("+")) is not none }
