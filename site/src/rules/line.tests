import ./helpers { date, march }
import ./money { plain }

// Today is Wednesday, March 10.
fn jot(text: Str) -> Line { read_line(text, march(10)) }

test "the amount can be anywhere in the line" {
  text = each("coffee 4.50", "$4.50 coffee", "a coffee for 4,50", "Spent 4.5 on coffee.")
  is_spending = text.starts_with("Spent")
  expect jot(text) == Line {
    note: "Coffee",
    amount: 4_50,
    day: march(10),
    spread: none,
    is_income: false,
    is_spending,
  }
}

test "a line may lack its amount or its note" {
  expect jot("a coffee yesterday").amount is none
  expect jot("12").note == ""
}

test "a day can be named in many ways" {
  expect jot(each("tea 2 today", "tea 2 wednesday", "this morning tea 2")).day == march(10)
  expect jot(each("tea 2 Yesterday", "tea yesterday, 2", "tea 2 last night")).day == march(9)
  expect jot(each("tea 2 fri", "tea 2 on friday", "tea 2 last friday", "tea 2 five days ago")).day
    == march(5)
  expect jot(each("tea 2 last wed", "tea 2 a week ago", "tea 2 2027-03-03")).day == march(3)
  expect jot("tea 2 dec 30").day == date("2026-12-30")
}

test "the number in a date isn't the amount" {
  line =
    jot(each("tea 2 mar 4", "tea 2 on March 4th", "tea 2 4 march", "4 mar tea 2", "mar 4 tea 2"))
  expect line.note == "Tea" and line.amount == 2_00 and line.day == march(4)
}

test "a day that hasn't come is refused" {
  expect jot(
    each("tea 2 tomorrow", "tea 2 mar 11", "tea 2 next wed", "tea 2 9999-01-01")
  ) fails Problem.not_yet
  expect jot("tea 2 9999999 days ago") fails Problem.bad_day
}

test "a purchase can be spread" {
  line = jot(each("food 84 over a week", "food for the week 84", "food 84 across 7 days"))
  expect line.note == "Food" and line.amount == 84_00 and line.spread == 7
  expect jot("food 84 yesterday over two weeks").spread == 14
  expect jot(each("food 84 over 0 days", "food 84 over 367 days")) fails Problem.bad_spread
}

test "other numbers and words stay in the note" {
  expect jot("2 coffees 9").note == "2 coffees"
  expect jot("bus 42 2.75").note == "Bus 42"
  expect jot("sun cream 8").note == "Sun cream"
  expect jot("éclair 3").note == "éclair"
}

test "the amount isn't guessed at" {
  expect jot(
    each("tea 4 bagel 3", "tea 4.50 bagel 3.25", "30 dinner for 2")
  ) fails Problem.unclear_amount
}

test "a comma or an “and” needn't mean a second purchase" {
  expect jot("fish and chips 9.50").amount == 9_50
  expect jot("2 coffees and 3 muffins 14.50").amount == 14_50
  expect jot("bus 42 2.75").amount == 2_75
  expect jot("dinner for 2, 45.50").amount == 45_50
  expect jot("laptop 1,200").amount == 1200_00
  expect jot(each("dinner for 2, spent 45.50", "dinner for 2, sat 45.50")).amount == 45_50
  expect jot("size 10 shoes and socks 45.50").amount == 45_50
}

test "a second purchase isn't hidden by a sign, or by a name that looks like a day" {
  expect jot(
    each(
      "tea 4.50 €, lunch 12 €",
      "tea 4.50, lunch 12.",
      "tea 4.50 and gift +20",
      "sun 2, tea 4.50",
      "lunch 2, march pass 30.50",
    )
  ) fails Problem.several_purchases
}

test "money can come in" {
  expect jot(each("+20 gift", "gift +$20", "+ 20 gift", "refund 20", "got paid 20")).is_income
  expect not jot(each("fish + chips 9", "solder 5", "disney+ 9")).is_income
}

test "any amount and day read back" (amount: Amount, days: u8) {
  line = jot("lunch {plain(amount)} {days} days ago")
  expect line.note == "Lunch" and line.amount == amount and line.day == march(10 - Int(days))
}

test "no line gives a day in the future" (text: Text) {
  line = jot(text) catch _ { return }
  expect line.day <= march(10)
}

table Thing | words: Str {
  plain     | "coffee"
  two_words | "Train ticket"
  counted   | "2 muffins"
  joined    | "fish and chips"
  listed    | "eggs, milk"
}

table Price     | words: Str | cents: Int {
  whole         | "12"       | 12_00
  with_cents    | "4.50"     | 4_50
  signed        | "$7"       | 7_00
  decimal_comma | "3,25€"    | 3_25
  grouped       | "1,200"    | 1200_00
}

table Timing | words: Str {
  unsaid     | ""
  yesterday  | " yesterday"
  weekday    | " on Friday"
  dated      | " mar 3"
  ago        | " 2 days ago"
  spread     | " over 3 days"
  coming     | " across the next 5 days"
  both       | " last night for a week"
}

table Joint       | words: Str {
  comma           | ", "
  tight_comma     | ","
  loose_comma     | " , "
  semicolon       | "; "
  tight_semicolon | ";"
  loose_semicolon | " ; "
  word            | " and "
  comma_and_word  | ", AND "
}

data Bought { thing: Thing, price: Price, timing: Timing }

fn Bought.words(self) -> Text { "{@thing.words} {@price.words}{@timing.words}" }

test "a line is read at its price if it has one purchase, and refused if it has more" (
  first: Bought,
  others: List<(Joint, Bought)>,
) {
  var text = first.words()
  expect jot(text).amount == first.price.cents
  for (joint, other) in others {
    // With no space, the comma in "12,2 muffins" is inside an amount.
    if joint == :tight_comma and other.thing == :counted { continue }
    text += joint.words + other.words()
    expect jot(text) fails Problem.several_purchases
  }
}

test "a day or a spread that's set off by a comma isn't a purchase" (bought: Bought) {
  (thing, price, timing) = (bought.thing.words, bought.price.words, bought.timing.words)
  expect jot("{thing} {price},{timing}").amount == bought.price.cents
  if timing != "" {
    expect jot("{timing}, {thing} {price}").amount == bought.price.cents
  }
}

test "a semicolon between any two words is read as a comma there is" (bought: Bought, place: u8) {
  words = bought.words().split(' ').list()
  at = 1 + place % words.size
  (before, after) = (words[..at].join(" "), words[at..].join(" "))
  expect outcome("{before}; {after}") == outcome("{before}, {after}")
}

fn outcome(text: Str, today: Date = march(10)) -> (Line?, Problem?) {
  (read_line(text, today) catch problem { return (none, problem) }, none)
}

test "a + between two numbers is refused however it's written, and one beside a word isn't" (
  bought: Bought,
  extra: Price,
) {
  (thing, price, timing) = (bought.thing.words, bought.price.words, bought.timing.words)
  for plus in ["+", " +", "+ ", "  +  "] {
    sum = "{price}{plus}{extra.words}"
    for text in [
      "{thing} {sum}{timing}",
      "{thing} {sum} tip{timing}",
      "{thing} {sum}, with tip",
      "{thing} {sum};tip",
      "{sum} {thing}",
      "+{sum} {thing}",
      "{thing} ({sum} tip)",
      "{thing} ({sum}).",
      "{thing} {price} ${plus}$ {extra.words}",
    ] {
      expect jot(text) fails Problem.sum
    }
  }

  expect jot("{thing} + 7up {price}{timing}").amount == bought.price.cents
  expect jot("dinner {price} + tip{timing}").amount == bought.price.cents
  expect jot("ps5 +{price}{timing}").is_income
}

table Saying    | words: Str         | is_money_in: Bool {
  refund        | "refund"           | true
  refunded      | "Refunded"         | true
  paid_me       | "paid me"          | true
  spaced        | "PAID  me back"    | true
  refundable    | "refundable"       | false
  unrefunded    | "unrefunded"       | false
  paid_mechanic | "paid mechanic"    | false
  accented      | "paid Meñique"     | false
  unpaid        | "unpaid me"        | false
  parted        | "paid, me and Sam" | false
  apart         | "paid for me"      | false
}

test "“refund”, “refunded” and “paid me” mean money in wherever they stand" (
  thing: Thing,
  timing: Timing,
  saying: Saying,
) {
  for said in [
    "{saying.words}",
    "{saying.words},",
    "{saying.words}!",
    "({saying.words})",
    "“{saying.words}”",
  ] {
    for place in 0..=3 {
      var parts: List<Text> = [thing.words, "25.50", timing.words]
      parts.insert(place, said)
      line = jot(parts.join(" "))
      expect line.is_income == saying.is_money_in and line.amount == 25_50
    }
  }
}

test "every length means the same with “the next” before it" (days: Spread) {
  lengths: List<(Text, Int)> = [
    ("{days} days", days),
    ("five days", 5),
    ("day", 1),
    ("week", 7),
    ("2 weeks", 14),
    ("fortnight", 14),
    ("month", 30),
    ("three months", 90),
  ]
  for (length, expected) in lengths {
    for opening in ["over the next", "Across the Next"] {
      for text in ["food 84 {opening} {length}.", "food {opening} {length} 84"] {
        expect jot(text) == Line {
          note: "Food",
          amount: 84_00,
          day: march(10),
          spread: Spread.of(expected),
          is_income: false,
        }
      }
    }
  }
}

test "“the next” is a spread only after “over” or “across”, and within a spread's limits" {
  expect jot(
    each("gig 40 next week", "gig 40 for the next week", "gig 40 over a week next week")
  ) fails Problem.not_yet
  expect jot(
    each("food 84 over the next 0 days", "food 84 over the next 367 days")
  ) fails Problem.bad_spread
}

type DaysAgo = Int where 0 <= it <= 170
type Weekday = Int where 0 <= it <= 6

const weekdays: List<Text> = [
  "Monday", "Tuesday", "Wednesday", "Thursday", "Friday", "Saturday", "Sunday",
]

const commas: List<Text> = [" ", ", ", ",", " , "]

fn spellings(day: Date) -> List<Text> {
  month = time.month_names[day.month - 1]
  ["{month[..3]} {day.day}", "{day.day} {month}", "{month.lower_ascii()} {day.day}th", "{day}"]
}

fn with_weekday(date: Str, weekday: Weekday, comma: Str) -> List<Text> {
  (long, short) = (weekdays[weekday], weekdays[weekday][..3])
  [
    "{short}{comma}{date}",
    "on {long}{comma}{date}",
    "last {long}{comma}{date}",
    "{date}{comma}{short}",
    "{short} {date}{comma}{long}",
  ]
}

// The day goes at the end, at the start and in the middle, and the amount may be left out. A word
// follows it, since a month goes with a number straight after it.
fn lines_with(day: Str, thing: Thing, price: Price) -> List<Text> {
  [
    "{thing.words} {price.words} {day}",
    "{day} bought {thing.words} {price.words}",
    "{thing.words} {day}, for {price.words} over a week",
    "got paid {day}",
  ]
}

test "a date's own weekday changes nothing about a line, and any other refuses it" (
  days_ago: DaysAgo,
  other: Weekday,
  thing: Thing,
  price: Price,
  comma: u8,
) {
  set_time_limit(120s)
  day = march(10 - days_ago)
  expected = lines_with("{days_ago} days ago", thing, price).map(text => outcome(text))
  for date in spellings(day) {
    for weekday in [day.weekday() - 1, other] {
      for written in with_weekday(date, weekday, commas[comma % commas.size]) {
        for at, text in lines_with(written, thing, price) {
          if weekday == day.weekday() - 1 {
            expect outcome(text) == expected[at]
          } else {
            expect jot(text) fails Problem.wrong_weekday
          }
        }
      }
    }
  }
}

test "a bare number after a date is the amount, unless it's within a year of this one" (
  days_ago: DaysAgo,
  comma: u8,
) {
  set_time_limit(120s)
  day = march(10 - days_ago)
  for date in spellings(day) {
    for written in [date, "{date} {weekdays[day.weekday() - 1]}"] {
      for year in 2026..=2028 {
        dated = "{written}{commas[comma % commas.size]}{year}"
        for text in ["laptop {dated}", "laptop 9.50 {dated}.", "{dated} laptop"] {
          expect jot(text) fails Problem.year
        }
      }

      for (number, dollars) in [
        ("2025", 2025), ("2029", 2029), ("2027.00", 2027), ("$2027", 2027), ("2027€", 2027),
        ("2027 €", 2027), ("$ 2027", 2027), ("2,027", 2027), ("for 2027", 2027),
        ("over a week 2027", 2027),
      ] {
        line = jot("laptop {written} {number}")
        expect line.note == "Laptop" and line.amount == dollars * 100 and line.day == day
      }
    }
  }
}

test "a line with two things wrong is refused for the one that's looked for first" {
  (text, problem) = each(
    ("tea 2 +1, bus 3", Problem.sum),
    ("tea 2, bus 3 feb 26 2027", Problem.several_purchases),
    ("taxi 9 wed mar 2 2027", Problem.year),
    ("taxi 9 mar 2 2027 over 400 days", Problem.year),
    ("taxi 9 wed mar 2 over 400 days", Problem.bad_spread),
    ("taxi 9 wed mar 20", Problem.wrong_weekday),
    ("tea 4 bagel 3 tomorrow", Problem.not_yet),
  )
  expect outcome(text, today: march(12)) == (none, problem)
}
