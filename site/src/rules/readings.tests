// What a line or a tap offers. matching.tests, names.tests and in_balance.tests share its helpers.
import ./helpers { evened_diary, march, march_rent, purchase, rent_payment, simple_diary, terms }
import ./plan { Plan }
import ./schedule { Rhythm }
import ./usuals { find_usuals }

pub fn readings_of(text: Str, diary: Diary, today: Date) -> Readings {
  Readings(text, diary, Plan(diary, today))
}

// Lists what a reading records once it's said, if that has to be, that the balance lacks it.
pub fn recorded(reading: Reading, diary: Diary) -> List<Entry> {
  reading.entries(diary, none)
    else reading.entries(diary, diary.answer(false))
    else panic("an answer is always enough")
}

// Lists a line's readings, with a question mark in front if the person has to choose.
pub fn meanings(text: Str, diary: Diary = simple_diary(), today: Date = march(1)) -> Text {
  listed(readings_of(text, diary, today))
}

fn listed(readings: Readings) -> Text {
  labels = readings.options.map(option => match option.entry.kind {
    :purchase(days) => "{days}d"
    :bill(_) if option.carry is not none =>
      "{recorded(option, simple_diary()).size} of {option.entry.note}"
    :bill(payment) => "{if payment.settles { "all" } else { "part" }} {option.entry.note}"
    :pay(_) => "pay {option.entry.amount}"
    :income => "in {option.entry.amount}"
  })

  (if readings.chosen(none) is none { "? " } else { "" }) + labels.join(", ")
}

test "a purchase counts on its day, unless it's spread" {
  expect meanings("coffee 4") == "1d, 7d"
  expect meanings("food 60 over 3 days") == "3d"
  expect meanings("coffee") fails Problem.no_amount
}

test "a line with a bill's name among other words still needs an amount" {
  expect meanings("paid half of rent") fails Problem.no_amount
}

// Some of these names have words that a line loses as it's read, such as a day or a full stop.
table Wording  | bill: Str        | note: Str                   | is_named: Bool {
  among_others | "Rent"           | "paid half of RENT"         | true
  reordered    | "Car insurance"  | "insurance, for my old car" | true
  little_words | "The phone bill" | "phone top-up"              | true
  day_word     | "USA Today"      | "renewed usa today"         | true
  filler_word  | "At home care"   | "at home care visit"        | true
  full_stop    | "Dr. Lee"        | "saw dr. lee"               | true
  symbol       | "Gas & water"    | "gas and water company"     | true
  only_little  | "Bill"           | "gave bill"                 | true
  only_sign    | "🏠"             | "half of 🏠"                | true
  only_marks   | "()"             | "half of ()"                | true
  no_space     | "Rent"           | "landlord(rent)"            | true
  not_marks    | "()"             | "lunch (late)"              | false
  unnamed      | "Rent"           | "landlord"                  | false
  other_word   | "Disney+"        | "disney store"              | false
  inside_word  | "Rent"           | "parent gift"               | false
  none_telling | "Bill"           | "lunch"                     | false
}

pub type Dollars = Int where 1 <= it <= 600
pub type Days = Int where 0 <= it <= 15
type DueDay = Int where -10 <= it <= 45
type Price = owed | other(Dollars)

data Situation { pay: Dollars, owed: Dollars, paid: Dollars?, due: DueDay, rhythm: Rhythm }

// This has one bill, which may be overdue, partly paid, partly reserved or not reserved at all.
fn Situation.diary(self, name: Str) -> Diary {
  var diary = Diary(800_00, march(-20))
  diary.apply(:add(:payday, terms("Paycheck", @pay * 100, march(21))))
  diary.apply(
    :add(:bill, terms(name, (@owed + (@paid else 0)) * 100, march(@due), rhythm: @rhythm))
  )
  if @paid is some(paid) {
    diary.apply(:record(rent_payment(paid * 100, settles: false)))
  }

  diary
}

test "a line with a reserved bill's name or amount is a purchase only by choice" (
  situation: Situation,
  price: Price,
  is_last_price: Bool,
) {
  cents = match price {
    :owed => situation.owed * 100
    :other(dollars) => dollars * 100 + 37
  }

  for wording in Wording.all {
    var diary = situation.diary(wording.bill)
    diary.apply(:record(purchase(read_line(wording.note, march(1)).note, cents, march(-15))))
    plan = Plan(diary, march(1))
    for ending in ["", "over 3 days"] {
      text = "{wording.note} {if is_last_price { "" } else { plain(cents) }} {ending}"
      readings = readings_of(text, diary, march(1))
      kinds = readings.options.map(option => option.entry.kind)
      is_purchase = readings.chosen(none)?.entry.kind is some(:purchase(_))
      if not wording.is_named and price != :owed {
        expect is_purchase
      } else if plan.reserved() > 0 {
        expect not is_purchase
        expect readings.options[0].entry.turn() == march_rent
        expect kinds.any(kind => kind is :purchase(_))
        expect readings.options.all(
          it => readings.chosen(it.choice()) is some(chosen)
            and recorded(chosen, diary).sum(entry => entry.amount) == cents
        )
      }
    }
  }
}

type Share = Int where 1 <= it <= 100

test "whatever share of a bill's reserve is jotted, some choice changes no allowance" (
  situation: Situation,
  percent: Share,
) {
  set_time_limit(120s)
  for rhythm in [situation.rhythm, :weekly] {
    diary = Situation { ..situation, rhythm }.diary("Rent")
    before = Plan(diary, march(1))
    cents = before.reserved() * percent / 100
    if cents == 0 { continue }
    expect readings_of("rent {plain(cents)}", diary, march(1)).options.any(option => {
      var paid = copy diary
      for entry in recorded(option, diary) { paid.apply(:record(entry)) }
      after = Plan(paid, march(1))
      after.money_left == before.money_left - cents
        and after.allowances == before.allowances
        and after.shortfall == before.shortfall
    })
  }
}

pub fn tapping(name: Str, price: Amount, diary: Diary = simple_diary(), day: Int = 1) -> Readings {
  usual = Usual { name_key: names.key(name), name, price, spread: 7 }
  Readings.of_usual(usual, diary, Plan(diary, march(day)))
}

test "a tap is today's purchase, whatever a line would make of its name" {
  name = each("Bus 42", "Friday lunch", "Refund desk", "Paycheck", "Tea 2, bun 3", "2+2")
  expect tapping(name, 1000_00).chosen(none)?.entries(simple_diary(), none)
    == [purchase(name, 1000_00, march(1), days: 7)]
}

test "a tap with a reserved bill's name or amount is asked about, and never carried on" {
  expect listed(tapping("Rent", 500_00)) == "? all Rent, 7d"
  expect listed(tapping("Landlord", 500_00)) == "? all Rent, 7d"
  expect listed(tapping("Half of rent", 250_00)) == "? all Rent, part Rent, 7d"
  expect listed(tapping("Rent", 1000_00)) == "? all Rent, 7d"
  expect listed(tapping("Landlord", 499_99)) == "7d"
}

test "a tap with a passing likeness is asked about only while money is held for the bill" {
  var diary = evened_diary()
  expect listed(tapping("Rent", 950_00, diary: diary)) == "? all Rent, 7d"
  expect listed(tapping("Rent bike", 12_00, diary: diary)) == "? all Rent, part Rent, 7d"
  diary.apply(:set_evened(false))
  expect listed(tapping("Rent", 950_00, diary: diary)) == "? all Rent, 7d"
  expect listed(tapping("Rent bike", 12_00, diary: diary)) == "7d"
}

test "a tap whose line would be refused is asked about for its name as it stands" {
  var diary = simple_diary()
  diary.apply(:add(:bill, terms("Tomorrow Fund", 20_00, march(20))))
  expect listed(tapping("Tomorrow Fund", 20_00, diary: diary)) == "? all Tomorrow Fund, 7d"
}

test "a tap is asked about a one-off bill that has just been paid" {
  var diary = simple_diary()
  diary.apply(:add(:bill, terms("Dentist", 80_00, march(2), rhythm: :once)))
  diary.apply(:record(diary.next_dues(:bill)[0].payment(march(1))))
  expect listed(tapping("Dentist", 80_00, diary: diary)) == "? 7d"
}

// Some of these have a mark or a word that a line loses as it's read.
const usual_names: List<Text> = [
  "Car loan", "the car loan", "Car loan.", "A car loan", "Car loan today", "Loan", "Car wash",
  "Old car loan", "Bank", "Bus 42",
]

test "a tap asks just when its name and price in a line would settle a bill or ask about one" (
  situation: Situation,
  settled_days_ago: Days?,
  is_evened: Bool,
) {
  set_time_limit(120s)
  var diary = situation.diary("Car loan")
  diary.apply(:set_evened(is_evened))
  if settled_days_ago is some(days) {
    diary.apply(:record(diary.next_dues(:bill)[0].payment(march(1 - days))))
  }

  plan = Plan(diary, march(1))
  for name in usual_names {
    for percent in [10, 90, 100, 125, 200] {
      usual = Usual { name_key: names.key(name), name, price: situation.owed * percent, spread: 1 }
      tap = Readings.of_usual(usual, diary, plan)
      line = Readings("{name} {plain(usual.price)}", diary, plan)
      if line.chosen(none)?.entry.kind is some(:purchase(_)) {
        expect tap.chosen(none)?.entry == purchase(name, usual.price, march(1))
      } else {
        expect tap.chosen(none) is none
        expect tap.options[0].entry.turn() == line.options[0].entry.turn()
      }
    }
  }
}

data Cup { age: u8, cents: u8, is_coffee: Bool }

// A purchase may be dated tomorrow, after flying west.
const ages: List<Int> = [-1, 0, 1, 59, 60, 400]

test "a line with no amount has the price of the latest purchase, as a usual does" (
  cups: List<Cup>,
  line_age: Days,
) {
  var diary = Diary(800_00, march(1))
  for cup in cups {
    name = if cup.is_coffee { "My COFFEE" } else { "Tea" }
    diary.apply(:record(purchase(name, cup.cents, march(1 - ages[cup.age % ages.size]))))
  }

  var newest_first = List<Cup>()
  for age in [0, 1, 59, 60, 400, -1] {
    newest_first += cups.reversed().filter(it => it.is_coffee and ages[it.age % ages.size] == age)
  }

  text = "a coffee {line_age} days ago"
  latest = newest_first.first() else {
    expect readings_of(text, diary, march(1)) fails Problem.no_amount
    return
  }

  price = readings_of(text, diary, march(1)).options[0].entry.amount
  expect price == latest.cents
  expect find_usuals(diary, march(1)).all(usual => usual.name == "Tea" or usual.price == price)
}
