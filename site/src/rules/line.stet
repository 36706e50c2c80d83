// Takes apart a short line such as "groceries 84.20 yesterday over a week".
import time { Date }
import unicode
import ./entry { Spread }
import ./money { Amount, is_symbol, read_amount }
import ./phrases { Phrase }

const income_openings: List<Text> = ["got paid", "received", "earned", "sold"]
const income_anywhere: List<Text> = ["refund", "refunded", "paid me"]
const around_a_sum = ascii_set(`()[]"?`)

pub data Line {
  note: Text,
  amount: Amount?,
  day: Date,
  spread: Spread?,
  // Most lines don't say which way the money went, and have neither of these.
  is_income: Bool,
  is_spending: Bool = false,
}

pub table Problem   | message: Str {
  no_amount         | "Add how much it was, as in “coffee 4.50”."
  unclear_amount    | "Which number is the amount? Jot one purchase a line, with its cents, as in 9.00."
  several_purchases | "That looks like more than one purchase. Jot one purchase a line."
  sum               | "There's a + between two numbers. Jot the total, as in “dinner 23.50”."
  not_yet           | "That day hasn't come yet. To set money aside for it, add it as a bill."
  bad_spread        | "A purchase can count across 1 to 366 days."
  bad_day           | "That day isn't in the calendar."
  wrong_weekday     | "That date isn't on that weekday. Correct one, or leave one out."
  year              | "That looks like a year after the date. Leave it out, or if it's the amount, add its cents."
}

pub fn read_line(text: Str, today: Date) -> Line fails Problem {
  if has_sum(text) { fail Problem.sum }
  if count_purchases(text, today) > 1 { fail Problem.several_purchases }

  var words = bare_words(without_commas_in_dates(text, today))
  if has_phrase(words, rest => phrases.is_date_with_year(rest, today)) { fail Problem.year }
  spread = take_spread(edit words)
  day = take_day(edit words, today)
  has_plus = take_plus(edit words)
  amount = take_amount(edit words)
  note = tidy_note(words)
  is_income = has_plus
    or income_openings.any(opening => "{note.lower_ascii()} ".starts_with("{opening} "))
    or says_money_came_back(text)
  is_spending =
    not is_income and words.any(word => word.lower_ascii() is "paid" | "spent" | "bought" | "bill")
  Line { note, amount, day, spread, is_income, is_spending }
}

fn bare_words(text: Str) -> List<Text> {
  text.words().list().map(word => without_punctuation(word))
}

// The comma in "tue, mar 2" may have no space after it, or one on both sides.
fn without_commas_in_dates(text: Str, today: Date) -> Text {
  lowercase = bare_words(text.replace(",", " ").lower_ascii()).join(" ")
  keys = lowercase.words().list()
  var changed = "", at = 0
  for index, side in text.split(',').list() {
    if index > 0 {
      changed.add(if phrases.meet_in_date(keys[..at], keys[at..], today) { " " } else { "," })
    }

    changed.add(side)
    at += side.words().list().size
  }

  changed
}

// Whether a + is directly between two numbers, each of which may have its currency sign set apart.
fn has_sum(text: Str) -> Bool {
  sides =
    text.split('+').list().map(side => side.words().list().filter(word => not is_symbol(word)))
  for at in 1..sides.size {
    before = sides[at - 1].last() else continue
    after = pieces(sides[at].first() else continue)[0].join("")
    if is_number(before.trim_start_chars(around_a_sum))
        and is_number(after.trim_end_chars(around_a_sum)) {
      return true
    }
  }

  false
}

// Counts the pieces of a line that are a name followed by a number.
fn count_purchases(text: Str, today: Date) -> Int {
  var count = 0
  for index, piece in pieces(text.lower_ascii()) {
    from = if index == 0 { first_place_for_day(piece, today) } else { 0 }
    words = without_phrases(piece, from, today).filter(word => not is_filler(word))
    last = words.last() else continue
    if is_number(last) and words.any(word => not is_number(word)) { count += 1 }
  }

  count
}

// Parts a line's words at each "and" or semicolon, and at each comma that isn't inside an amount.
fn pieces(text: Str) -> List<List<Text>> {
  var found: List<List<Text>> = [[]]
  with_commas = text.replace(";", " , ")
  for word in with_commas.words() {
    for index, part in split_at_commas(word) {
      bare = without_punctuation(part)
      if index > 0 or bare == "and" { found.push([]) }
      if bare is not "and" | "" { found[found.size - 1].push(bare) }
    }
  }

  found
}

fn split_at_commas(word: Str) -> List<Str> {
  if not is_number(without_punctuation(word)) { return word.split(',').list() }
  if word.strip_suffix(",") is some(amount) { [amount, ""] } else { [word] }
}

// Leaves out the words for every day and spread.
fn without_phrases(words: [Text], from: Int, today: Date) -> List<Text> {
  line = words.join(" ")
  keys = line.words().list()
  var kept: List<Text> = words[..from], at = from
  while at < keys.size {
    phrase = phrases.spread(keys[at..]) else phrases.days_ago(keys[at..], today)
    if phrase is none { kept.push(keys[at]) }
    at += phrase?.size else 1
  }

  kept
}

fn is_number(word: Str) -> Bool { read_amount(word.trim_prefix("+")) is not none }

fn take_spread(edit words: List<Text>) -> Spread? {
  days = take_phrase(edit words, 0, rest => phrases.spread(rest)) else return none
  Spread.of(days) else fail Problem.bad_spread
}

fn take_day(edit words: List<Text>, today: Date) -> Date {
  if has_phrase(words, rest => phrases.is_date_with_wrong_weekday(rest, today)) {
    fail Problem.wrong_weekday
  }

  from = first_place_for_day(words, today)
  days_ago = take_phrase(edit words, from, rest => phrases.days_ago(rest, today)) else 0
  if days_ago < 0 { fail Problem.not_yet }
  today.plus_days(0 - days_ago) else fail Problem.bad_day
}

// A line that opens with "sun" or "sat" is likelier to be about sun cream or a sat nav, unless a
// date follows.
fn first_place_for_day(words: [Text], today: Date) -> Int {
  lowercase = words.join(" ").lower_ascii()
  keys = lowercase.words().list()
  if keys.first() is some("sun" | "sat") and phrases.date(keys, today) is none { 1 } else { 0 }
}

fn has_phrase(words: [Text], is_phrase: fn([Str]) -> Bool) -> Bool {
  lowercase = words.join(" ").lower_ascii()
  keys = lowercase.words().list()
  for at in 0..keys.size {
    if is_phrase(keys[at..]) { return true }
  }

  false
}

// Removes the first phrase that `find` knows, and returns its number of days.
fn take_phrase(edit words: List<Text>, from: Int, find: fn([Str]) -> Phrase?) -> Int? {
  lowercase = words.join(" ").lower_ascii()
  keys = lowercase.words().list()
  for at in from..keys.size {
    phrase = find(keys[at..]) else continue
    words.remove_range(at, at + phrase.size)
    return phrase.days
  }

  none
}

// A plus means money coming in if it's on the amount or opens the line, but not in "fish + chips".
fn take_plus(edit words: List<Text>) -> Bool {
  for at, edit word in words {
    rest: Text = word.strip_prefix("+") else continue
    if at == 0 or read_amount(rest) is not none {
      word = rest
      return true
    }
  }

  false
}

// Each mark is made a word of its own, so "(refund)" counts and "paid, me" doesn't.
fn says_money_came_back(text: Str) -> Bool {
  var spaced = ""
  for char in text.chars {
    spaced.add(if unicode.is_word_char(char) { "{char.lower_ascii()}" } else { " {char} " })
  }

  line = spaced.words().list().join(" ")
  income_anywhere.any(saying => " {line} ".contains(" {saying} "))
}

fn take_amount(edit words: List<Text>) -> Amount? {
  numbers = List.filled_by(words.size, at => at).filter(at => read_amount(words[at]) is not none)

  // A currency sign or cents sets the amount apart from a number such as that in "bus 42".
  marked = numbers.filter(at => words[at].parse_digits(10) is none)
  position = match (marked[..], numbers[..]) {
    (_, []) => return none
    ([at], _) | ([], [at]) => at
    // A number that opens the line is a quantity, as in "2 coffees 9".
    ([], [0, at]) if at == words.size - 1 and words[at - 1] != "for" => at
    else => fail Problem.unclear_amount
  }

  read_amount(words.remove(position))
}

// Drops the little words that only joined the amount on, as in "spent 12 on lunch".
fn tidy_note(words: [Text]) -> Text {
  first = words.find_where(word => not is_filler(word)) else return ""
  last = words.find_last_where(word => not is_filler(word)) else first
  note = words[first..last + 1].join(" ")
  initial = note.first_bytes(1)
  initial.upper_ascii() + note[initial.size..]
}

pub fn is_filler(word: Str) -> Bool {
  word.lower_ascii() is "" | "a" | "an" | "at" | "for" | "on" | "spent" | "bought" | "-" | "$" | "€"
    | "£"
}

fn without_punctuation(word: Str) -> Text {
  for mark in [",", ";", ".", ":", "!"] {
    if word.size > 1 and word.strip_suffix(mark) is some(bare) { return bare }
  }

  word
}
