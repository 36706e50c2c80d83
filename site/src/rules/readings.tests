import ./diary { Change }
import ./entry { Turn }
import ./helpers {
  date, evened_diary, march, march_rent, purchase, rent_payment, simple_diary, terms,
}
import ./matching { possible_payments }
import ./plan { Plan }
import ./schedule { Rhythm }
import ./usuals { find_usuals }

fn readings_of(text: Str, diary: Diary, today: Date) -> Readings {
  Readings(text, diary, Plan(diary, today))
}

// Lists what a reading records once it's said, if that has to be, that the balance lacks it.
fn recorded(reading: Reading, diary: Diary) -> List<Entry> {
  reading.entries(diary, none)
    else reading.entries(diary, diary.answer(false))
    else panic("an answer is always enough")
}

// Lists a line's readings, with a question mark in front if the person has to choose.
fn meanings(text: Str, diary: Diary = simple_diary(), today: Date = march(1)) -> Text {
  listed(readings_of(text, diary, today))
}

fn listed(readings: Readings) -> Text {
  labels = readings.options.map(option => match option.entry.kind {
    :purchase(days) => "{days}d"
    :bill(_) if option.carry is not none =>
      "{recorded(option, simple_diary()).size} of {option.entry.note}"
    :bill(payment) => "{if payment.settles { "all" } else { "part" }} {option.entry.note}"
    :pay(_) => "pay {option.entry.amount}"
    :income => "in {option.entry.amount}"
  })

  (if readings.chosen(none) is none { "? " } else { "" }) + labels.join(", ")
}

test "a purchase counts on its day, unless it's spread" {
  expect meanings("coffee 4") == "1d, 7d"
  expect meanings("food 60 over 3 days") == "3d"
  expect meanings("coffee") fails Problem.no_amount
}

test "a line that names a bill pays it" {
  expect meanings(each("rent 500", "pay rent 500")) == "all Rent, 1d, 7d"
  expect meanings("paid the RENT 510") == "all Rent, 2 of Rent, 1d, 7d"
  expect meanings("paid rent") == "all Rent"
}

test "a line that only looks like a bill is asked about" {
  expect meanings(each("landlord 500", "march rent 500")) == "? all Rent, 1d, 7d"
  expect meanings(each("flat rent 505", "rent 900")) == "? all Rent, 2 of Rent, 1d, 7d"
  expect meanings("rent 450") == "? all Rent, part Rent, 1d, 7d"
  expect meanings("rent 500 over a week") == "? all Rent, 7d"
  expect meanings("rent 500 feb 5") == "? all Rent, 1d, 7d"
}

test "a passing likeness gets in the way only while the bill has money set aside" {
  var diary = simple_diary()
  expect meanings("rent bike 12") == "? all Rent, part Rent, 1d, 7d"
  expect meanings("+500 rent") == "in 50000"
  diary.apply(:record(rent_payment(500_00)))
  expect meanings("rent bike 12", diary: diary) == "1d, 7d, all Rent, part Rent"
  expect meanings("sofa 500", diary: diary) == "1d, 7d, all Rent"
}

test "while money is kept, so does a likeness to any bill before the payday that's named" {
  var diary = evened_diary()
  diary.apply(:add(:bill, terms("Gym", 9_00, march(24), rhythm: :once)))
  diary.apply(:add(:bill, terms("Dentist", 8_00, march(25), rhythm: :once)))
  expect meanings(each("gym socks 4", "socks 9"), diary: diary).starts_with("? all Gym, ")
  expect meanings(each("dentist parking 4", "socks 8"), diary: diary).starts_with("1d, 7d")
  expect meanings("paid rent", diary: diary) == "all Rent"
  diary.apply(each(Change.set_evened(false), Change.recount(10_00, march(1))))
  expect Plan(diary, march(1)).kept == 0
  expect meanings(each("gym socks 4", "socks 9"), diary: diary).starts_with("1d, 7d")
}

test "with a warning, that's the payday which the warning names" {
  var diary = evened_diary()
  diary.apply(:add(:bill, terms("Tuition", 9000_00, date("2027-06-15"), rhythm: :once)))
  expect meanings("college 9000", diary: diary) == "? all Tuition, 1d, 7d"
  expect meanings("tuition deposit 300", diary: diary) == "? all Tuition, part Tuition, 1d, 7d"
}

test "a reserved bill is asked about whichever day the line gives" {
  expect meanings("landlord 500 jan 2") == "? all Rent, 1d, 7d"
  expect meanings("flat rent 900 yesterday") == "? all Rent, 2 of Rent, 1d, 7d"
}

test "a line with a bill's name among other words still needs an amount" {
  expect meanings("paid half of rent") fails Problem.no_amount
}

test "the amount that's asked about is what's owed, and not what's listed or set aside" {
  var diary = simple_diary()
  diary.apply(:record(rent_payment(200_00, settles: false)))
  diary.apply(:add(:bill, terms("Tuition", 1100_00, march(20), rhythm: :once)))
  diary.apply(:add(:bill, terms("Water", 30_00, march(28))))
  expect meanings("landlord 300", diary: diary) == "? all Rent, 1d, 7d"
  expect meanings("college 1100", diary: diary) == "? all Tuition, 1d, 7d"
  expect meanings(each("sofa 500", "shoes 100"), diary: diary) == "1d, 7d"
  expect meanings("shirt 30", diary: diary) == "1d, 7d, all Water"
}

test "a bill that's reserved twice is asked about for what's owed on either turn" {
  var diary = simple_diary()
  diary.apply(:revise(:bill, march_rent.id, terms("Rent", 100_00, march(2), rhythm: :weekly)))
  diary.apply(:record(rent_payment(30_00, settles: false)))
  expect readings_of("landlord 70", diary, march(1)).doubt?.due?.day == march(2)
  expect readings_of("landlord 100", diary, march(1)).doubt?.due?.day == march(9)
  expect meanings("some rent 20", diary: diary) == "? all Rent, part Rent, 1d, 7d"
}

test "a line that fits two reserved bills offers both, unless it surely means one" {
  var diary = simple_diary()
  diary.apply(:add(:bill, terms("Phone", 40_00, march(8))))
  diary.apply(:add(:bill, terms("Water", 40_00, march(2))))
  expect meanings("new phone 500", diary: diary) == "? all Rent, all Phone, 1d, 7d"
  expect meanings("phone 40", diary: diary) == "all Phone, all Water, 1d, 7d"
}

fn with_like_names() -> Diary {
  var diary = simple_diary()
  diary.apply(:add(:bill, terms("Car insurance", 90_00, march(2))))
  diary.apply(:add(:bill, terms("Home insurance", 90_00, march(6))))
  diary.apply(:add(:bill, terms("Car loan", 200_00, march(3))))
  diary
}

fn settled_at_once(text: Str, diary: Diary = with_like_names()) -> Text? {
  readings_of(text, diary, march(1)).chosen(none)?.entry.note
}

test "a line settles the bill that it names, and not an earlier one that shares a word" {
  expect settled_at_once(each("home insurance 90", "pay home insurance 90")) == "Home insurance"
  expect settled_at_once(each("car insurance 90", "car 90")) == "Car insurance"
}

test "a line that fits two bills equally well asks which" {
  expect meanings("insurance 90", diary: with_like_names())
    == "? all Car insurance, all Home insurance, 1d, 7d"
}

test "so it does when only one of them has all of the line's words" {
  var diary = with_like_names()
  diary.apply(:add(:bill, terms("Car wash club", 90_00, march(4))))
  expect settled_at_once("car wash 90", diary: diary) is none
}

test "a line with one bill's name and another's amount asks which" {
  expect settled_at_once(each("car insurance 200", "march car insurance 200")) is none
}

test "jotting a paid bill again doesn't settle one that shares a word" {
  var diary = with_like_names()
  diary.apply(:record(readings_of("car insurance 90", diary, march(1)).options[0].entry))
  expect settled_at_once("car insurance 90", diary: diary) is none
}

test "a bill that has just been paid isn't paid again without asking" {
  var diary = simple_diary()
  diary.apply(:record(rent_payment(500_00)))
  expect meanings("rent 500", diary: diary) == "? all Rent, 1d, 7d"
  expect meanings("rent 500", diary: diary, today: march(31)) == "all Rent, 1d, 7d"
}

test "nor is one whose part payments have come to all of it" {
  var diary = simple_diary()
  diary.apply(:record(rent_payment(50_00, settles: false)))
  diary.apply(:correct(2, rent_payment(500_00, settles: false)))
  expect meanings("paid rent", diary: diary, today: march(35)) == "? all Rent"
}

test "nor is a one-off bill" {
  var diary = simple_diary()
  diary.apply(:add(:bill, terms("Dentist", 80_00, march(2), rhythm: :once)))
  diary.apply(:record(readings_of("dentist", diary, march(1)).options[0].entry))
  expect meanings("dentist 80", diary: diary) == "? 1d, 7d"
  expect meanings("dentist 80", diary: diary, today: march(20)) == "1d, 7d"
}

test "a line settles a bill at once from half its usual gap before its day" {
  (rhythm, days) = each((Rhythm.weekly, 3), (Rhythm.fortnightly, 7), (Rhythm.monthly, 15))
  for early in [days, days + 1] {
    var diary = simple_diary()
    diary.apply(:add(:bill, terms("Gym", 20_00, march(1 + early), rhythm: rhythm)))
    expect (settled_at_once("gym", diary: diary) == "Gym") == (early == days)
  }
}

test "it has to be nearer to that day than to the last payment that settled the bill" {
  var diary = Diary(800_00, march(-30))
  diary.apply(:add(:bill, terms("Rent", 500_00, date("2027-01-05"))))
  for day in [march(-30), march(1)] { diary.apply(:record(diary.next_dues(:bill)[0].payment(day))) }
  expect meanings("rent", diary: diary, today: march(3)) == "? all Rent"
  expect meanings("rent", diary: diary, today: march(4)) == "all Rent"
  diary.apply(:record(diary.next_dues(:bill)[0].payment(march(4), amount: 100_00)))
  expect meanings("rent", diary: diary, today: march(4)) == "all Rent"
}

test "a line that fits a bill and a payday equally well asks which" {
  var diary = simple_diary()
  diary.apply(:add(:payday, terms("Rent", 500_00, march(2))))
  expect meanings("rent", diary: diary) == "? pay 50000, all Rent"
}

test "pay is recognized, so that it isn't still expected" {
  expect meanings("got paid", today: march(11)) == "pay 100000"
  expect meanings("paycheck 980", today: march(11)) == "pay 98000, 1d, 7d"
  expect meanings("+990", today: march(11)) == "? pay 99000, in 99000"
  expect meanings("+20 gift", today: march(11)) == "in 2000"
}

test "of two paydays, a line takes the one that it names, or else the earlier" {
  var diary = simple_diary()
  diary.apply(:add(:payday, terms("Tips", 50_00, march(10), rhythm: :weekly)))
  expect meanings("paycheck", diary: diary, today: march(11)) == "pay 100000, pay 5000"
  expect meanings("got paid", diary: diary, today: march(11)) == "pay 5000, pay 100000"
}

test "a payday's name is compared with its marks" {
  var diary = simple_diary()
  diary.apply(:add(:payday, terms("Joe's", 50_00, march(2))))
  expect meanings("joe's 50", diary: diary) == "pay 5000, 1d, 7d"
  expect meanings("joes 50", diary: diary) == "1d, 7d"
}

test "a purchase from before the balance was given is taken to be in it" {
  (today, is_in_balance) = each((march(1), true), (march(2), false))
  tea = readings_of("tea 2 yesterday", simple_diary(), today).options[0]
  expect tea.entries(simple_diary(), none)?.map(it => it.is_in_balance) == [is_in_balance]
}

test "a purchase near a bill's day, with its name or its amount, may have been that bill" {
  var diary = simple_diary()
  diary.apply(:record(purchase("Rent", 500_00, march(-24))))
  diary.apply(:record(purchase("Landlord", 500_00, march(1))))
  diary.apply(:record(purchase("Tea", 2_00, march(1))))
  expect possible_payments(Plan(diary, march(1)).bills[0], diary).map(it => it.0) == [3]
}

test "so may the payment of a bill that was deleted and then listed again" {
  var diary = simple_diary()
  diary.apply(:record(rent_payment(500_00)))
  diary.apply(:remove(:bill, 1))
  diary.apply(:add(:bill, terms("Rent", 500_00, march(5))))
  expect possible_payments(Plan(diary, march(1)).bills[0], diary).map(it => it.0) == [2]
}

test "its name is enough, but another bill's payment is never offered" {
  var diary = simple_diary()
  diary.apply(:add(:bill, terms("Loan", 500_00, march(2))))
  diary.apply(:record(purchase("the rent", 480_00, march(1))))
  diary.apply(:record(diary.next_dues(:bill)[0].payment(march(1))))
  expect possible_payments(Plan(diary, march(1)).bills[0], diary).map(it => it.0) == [3]
}

// Some of these names have words that a line loses as it's read, such as a day or a full stop.
table Wording  | bill: Str        | note: Str                   | is_named: Bool {
  among_others | "Rent"           | "paid half of RENT"         | true
  reordered    | "Car insurance"  | "insurance, for my old car" | true
  little_words | "The phone bill" | "phone top-up"              | true
  day_word     | "USA Today"      | "renewed usa today"         | true
  filler_word  | "At home care"   | "at home care visit"        | true
  full_stop    | "Dr. Lee"        | "saw dr. lee"               | true
  symbol       | "Gas & water"    | "gas and water company"     | true
  only_little  | "Bill"           | "gave bill"                 | true
  only_sign    | "🏠"             | "half of 🏠"                | true
  only_marks   | "()"             | "half of ()"                | true
  no_space     | "Rent"           | "landlord(rent)"            | true
  not_marks    | "()"             | "lunch (late)"              | false
  unnamed      | "Rent"           | "landlord"                  | false
  other_word   | "Disney+"        | "disney store"              | false
  inside_word  | "Rent"           | "parent gift"               | false
  none_telling | "Bill"           | "lunch"                     | false
}

type Dollars = Int where 1 <= it <= 600
type DueDay = Int where -10 <= it <= 45
type Price = owed | other(Dollars)

data Situation { pay: Dollars, owed: Dollars, paid: Dollars?, due: DueDay, rhythm: Rhythm }

// This has one bill, which may be overdue, partly paid, partly reserved or not reserved at all.
fn Situation.diary(self, name: Str) -> Diary {
  var diary = Diary(800_00, march(-20))
  diary.apply(:add(:payday, terms("Paycheck", @pay * 100, march(21))))
  diary.apply(
    :add(:bill, terms(name, (@owed + (@paid else 0)) * 100, march(@due), rhythm: @rhythm))
  )
  if @paid is some(paid) {
    diary.apply(:record(rent_payment(paid * 100, settles: false)))
  }

  diary
}

test "a line with a reserved bill's name or amount is a purchase only by choice" (
  situation: Situation,
  price: Price,
  is_last_price: Bool,
) {
  cents = match price {
    :owed => situation.owed * 100
    :other(dollars) => dollars * 100 + 37
  }

  for wording in Wording.all {
    var diary = situation.diary(wording.bill)
    diary.apply(:record(purchase(read_line(wording.note, march(1)).note, cents, march(-15))))
    plan = Plan(diary, march(1))
    for ending in ["", "over 3 days"] {
      text = "{wording.note} {if is_last_price { "" } else { plain(cents) }} {ending}"
      readings = readings_of(text, diary, march(1))
      kinds = readings.options.map(option => option.entry.kind)
      is_purchase = readings.chosen(none)?.entry.kind is some(:purchase(_))
      if not wording.is_named and price != :owed {
        expect is_purchase
      } else if plan.reserved() > 0 {
        expect not is_purchase
        expect readings.options[0].entry.turn() == march_rent
        expect kinds.any(kind => kind is :purchase(_))
        expect readings.options.all(
          it => readings.chosen(it.choice()) is some(chosen)
            and recorded(chosen, diary).sum(entry => entry.amount) == cents
        )
      }
    }
  }
}

type Share = Int where 1 <= it <= 100

test "whatever share of a bill's reserve is jotted, some choice changes no allowance" (
  situation: Situation,
  percent: Share,
) {
  set_time_limit(120s)
  for rhythm in [situation.rhythm, :weekly] {
    diary = Situation { ..situation, rhythm }.diary("Rent")
    before = Plan(diary, march(1))
    cents = before.reserved() * percent / 100
    if cents == 0 { continue }
    expect readings_of("rent {plain(cents)}", diary, march(1)).options.any(option => {
      var paid = copy diary
      for entry in recorded(option, diary) { paid.apply(:record(entry)) }
      after = Plan(paid, march(1))
      after.money_left == before.money_left - cents
        and after.allowances == before.allowances
        and after.shortfall == before.shortfall
    })
  }
}

type Days = Int where 0 <= it <= 15

test "a bill or pay that the bank had counted can be jotted without counting again" (
  went: Days,
  until_matched: Days,
  until_jotted: Days,
) {
  balance_day = 1 + went + until_matched
  var diary = simple_diary()
  diary.apply(:recount(300_00, march(balance_day)))
  for line in ["paid rent", "half of rent 250", "got paid", "paycheck 980"] {
    readings = readings_of("{line} {march(1 + went)}", diary, march(balance_day + until_jotted))
    expect readings.options[0].due is not none
    for option in readings.options.filter(it => it.due is not none) {
      is_due = option.due is some(due) and due.day <= diary.balance_day
      is_asked = is_due and until_matched == 0
      expect diary.prompt_for_new(option.entry) == if is_asked { :question } else { :checkbox }
      expect (option.entries(diary, none) is none) == is_asked
      expect recorded(option, diary).all(it => it.is_in_balance == (until_matched > 0))
      expect option.entries(diary, diary.answer(true))?.all(it => it.is_in_balance) == true
    }
  }
}

table Title      | words: Str {
  car            | "car"
  insurance      | "insurance"
  car_insurance  | "car insurance"
  home_insurance | "home insurance"
  car_loan       | "car loan"
}

// $100 is close enough to settle a bill of $90, and $200 isn't.
table Cost | cents: Int {
  low      | 90_00
  near     | 100_00
  high     | 200_00
}

type Standing = due(day: Days) | far_off | just_paid
data Listed { title: Title, cost: Cost, standing: Standing }
type SeveralBills = List<Listed> where 2 <= it.size <= 4

// This is 3 for just the name, 2 for all of its words and 1 for some.
fn Listed.score(self, note: Str) -> Int {
  if note == @title.words { return 3 }
  words = @title.words.split(' ').list()
  found = words.count(word => note.contains(word))
  if found == words.size { 2 } else { min(found, 1) }
}

fn Listed.has_all_of(self, note: Str) -> Bool {
  note.split(' ').list().all(word => @title.words.contains(word))
}

fn Listed.could_be_paid_by(self, note: Str, cents: Int) -> Bool {
  is_a_little_more = @score(note) == 3 and @cost == :low and cents == Cost.near.cents
  @standing is :due(_) and @score(note) > 0 and (cents == @cost.cents or is_a_little_more)
}

test "among several bills, a line settles just the one that it plainly means" (
  bills: SeveralBills,
) {
  var diary = Diary(800_00, march(1))
  for bill in bills {
    day = match bill.standing {
      :due(day) => day
      :far_off => 28
      :just_paid => 1
    }

    diary.apply(:add(:bill, terms(bill.title.words, bill.cost.cents, march(day))))
  }

  for due in diary.next_dues(:bill) {
    if bills[due.turn.id].standing == :just_paid { diary.apply(:record(due.payment(march(1)))) }
  }

  plan = Plan(diary, march(1))
  for note in Title.all.map(title => "{title.words}")
      + Title.all.map(title => "new {title.words}") {
    best = bills.map(bill => bill.score(note)).max()
    for cost in Cost.all {
      meant = List
        .filled_by(bills.size, id => id)
        .filter(
          id => bills[id].score(note) == best and bills[id].could_be_paid_by(note, cost.cents)
        )
      expected: Turn? = match meant {
        [id] if bills[id].has_all_of(note) => Turn { id, number: 0 }
        else => none
      }

      readings = Readings("{note} {plain(cost.cents)}", diary, plan)
      expect readings.chosen(none)?.entry.turn() == expected
      expect meant.is_empty() or expected is not none or readings.chosen(none) is none
      expect meant.all(id => readings.options.any(it => it.entry.settles(Turn { id, number: 0 })))
    }
  }
}

table Extra   | words: Str    | is_other_word: Bool {
  thing       | "case"        | true
  month       | "march"       | true
  inside_name | "ent"         | true
  not_ascii   | "чехол"       | true
  numbered    | "no.2"        | true
  pay         | "Pay"         | false
  paid        | "paid the"    | false
  bill        | "for my bill" | false
  spent       | "spent on"    | false
  sign        | "&"           | false
  day         | "yesterday"   | false
}

type Extras = List<Extra> where it.size <= 2

test "a line with what's owed settles a bill unasked just if it has no other word" (
  before: Extras,
  after: Extras,
) {
  (name, jotted) = each(
    ("Rent", "rent"),
    ("Car insurance", "insurance"),
    ("Dr. Lee", "dr. lee"),
    ("USA Today", "usa today"),
  )
  extras = before + after

  // A line has one day, so a second is just a word.
  if extras.count(it => it == :day) + (if name == "USA Today" { 1 } else { 0 }) > 1 { return }
  var diary = Diary(800_00, march(-20))
  diary.apply(:add(:bill, terms(name, 90_00, march(5))))
  words = before.map(it => "{it.words}") + ["{jotted} 90.00"] + after.map(it => "{it.words}")
  readings = readings_of(words.join(" "), diary, march(1))
  expect readings.options[0].entry.settles(Turn { id: 0, number: 0 })
  expect (readings.chosen(none) is none) == extras.any(it => it.is_other_word)
}

const marks: List<Text> = ["(", ")", "[", "]", "\{", "}", ";", "'", `"`, "‘", "’", "“", "”"]

type Marking = List<(u8, u8)> where it.size <= 3

// Puts marks anywhere in some plain words, or between them.
fn marked(words: Str, marking: Marking) -> Text {
  var pieces = words.char_list().map(char => "{char}")
  for (place, mark) in marking {
    pieces.insert(place % (pieces.size + 1), marks[mark % marks.size])
  }

  pieces.join("")
}

fn with_loan(name: Str) -> Diary {
  var diary = simple_diary()
  diary.apply(:add(:bill, terms(name, 60_00, march(8))))
  diary
}

test "marks in a line or in a bill's name change nothing about how it's read" (
  in_line: Marking,
  in_name: Marking,
) {
  name = marked("Moms loan", in_name)
  for note in ["moms loan", "paid the moms loan", "loan", "old moms loan", "moms gift", "gift"] {
    for amount in ["30", "60", "70"] {
      expect meanings("{marked(note, in_line)} {amount}", diary: with_loan(name))
        == meanings("{note} {amount}", diary: with_loan("Moms loan")).replace("Moms loan", name)
    }
  }
}

test "nor do they hide a purchase that may have paid the bill" (
  in_note: Marking,
  in_name: Marking,
) {
  var diary = with_loan(marked("Moms loan", in_name))
  diary.apply(:record(purchase(marked("moms loan", in_note), 30_00, march(1))))
  expect possible_payments(Plan(diary, march(1)).bills[1], diary).map(it => it.0) == [3]
}

table Payer | payday: Str | jotted: Str {
  employer  | "Target"    | "target"
  parent    | "Mom"       | "my mom"
  usual     | "Paycheck"  | "paycheck"
  any_pay   | "Paycheck"  | "pay"
  wages     | "Diner"     | "the wages"
}

table Phrasing | opening: Str | closing: Str | is_spending: Bool {
  bare         | ""           | ""           | false
  plus         | "+"          | ""           | false
  plus_paid    | "+"          | "paid"       | false
  paid         | "Paid"       | ""           | true
  spent        | "spent at"   | ""           | true
  bought       | "bought"     | ""           | true
  spent_last   | ""           | "spent:"     | true
  billed       | ""           | "BILL"       | true
}

type Percent = Int where 75 <= it <= 125
type NearDay = Int where -6 <= it <= 8

test "a line with a payday's name brings in pay unasked, unless it speaks of spending" (
  payer: Payer,
  pay: Dollars,
  percent: Percent?,
  due: NearDay,
) {
  var diary = Diary(800_00, march(-20))
  diary.apply(:add(:payday, terms(payer.payday, pay * 100, march(due), rhythm: :fortnightly)))
  amount = percent.map(it => plain(pay * it)) else ""
  for phrasing in Phrasing.all {
    text = "{phrasing.opening} {payer.jotted} {phrasing.closing} {amount}"
    readings = readings_of(text, diary, march(1))
    gained = readings.chosen(none)?.entry.signed_amount() else 0
    expect gained == if phrasing.is_spending { 0 } else { pay * (percent else 100) }
    expect readings.options[0].entry.kind is :pay(_)
  }
}

fn tapping(name: Str, price: Amount, diary: Diary = simple_diary(), day: Int = 1) -> Readings {
  usual = Usual { name_key: names.key(name), name, price, spread: 7 }
  Readings.of_usual(usual, diary, Plan(diary, march(day)))
}

test "a tap is today's purchase, whatever a line would make of its name" {
  name = each("Bus 42", "Friday lunch", "Refund desk", "Paycheck", "Tea 2, bun 3", "2+2")
  expect tapping(name, 1000_00).chosen(none)?.entries(simple_diary(), none)
    == [purchase(name, 1000_00, march(1), days: 7)]
}

test "a tap is in the balance only if that was given on a later day, as after flying west" {
  (day, is_in_balance) = each((0, true), (1, false))
  entries = tapping("Tea", 2_00, day: day).options.flat_map(it => recorded(it, simple_diary()))
  expect entries.map(it => it.is_in_balance) == [is_in_balance]
}

test "a tap with a reserved bill's name or amount is asked about, and never carried on" {
  expect listed(tapping("Rent", 500_00)) == "? all Rent, 7d"
  expect listed(tapping("Landlord", 500_00)) == "? all Rent, 7d"
  expect listed(tapping("Half of rent", 250_00)) == "? all Rent, part Rent, 7d"
  expect listed(tapping("Rent", 1000_00)) == "? all Rent, 7d"
  expect listed(tapping("Landlord", 499_99)) == "7d"
}

test "a tap with a passing likeness is asked about only while money is held for the bill" {
  var diary = evened_diary()
  expect listed(tapping("Rent", 950_00, diary: diary)) == "? all Rent, 7d"
  expect listed(tapping("Rent bike", 12_00, diary: diary)) == "? all Rent, part Rent, 7d"
  diary.apply(:set_evened(false))
  expect listed(tapping("Rent", 950_00, diary: diary)) == "? all Rent, 7d"
  expect listed(tapping("Rent bike", 12_00, diary: diary)) == "7d"
}

test "a tap whose line would be refused is asked about for its name as it stands" {
  var diary = simple_diary()
  diary.apply(:add(:bill, terms("Tomorrow Fund", 20_00, march(20))))
  expect listed(tapping("Tomorrow Fund", 20_00, diary: diary)) == "? all Tomorrow Fund, 7d"
}

test "a tap is asked about a one-off bill that has just been paid" {
  var diary = simple_diary()
  diary.apply(:add(:bill, terms("Dentist", 80_00, march(2), rhythm: :once)))
  diary.apply(:record(diary.next_dues(:bill)[0].payment(march(1))))
  expect listed(tapping("Dentist", 80_00, diary: diary)) == "? 7d"
}

// Some of these have a mark or a word that a line loses as it's read.
const usual_names: List<Text> = [
  "Car loan", "the car loan", "Car loan.", "A car loan", "Car loan today", "Loan", "Car wash",
  "Old car loan", "Bank", "Bus 42",
]

test "a tap asks just when its name and price in a line would settle a bill or ask about one" (
  situation: Situation,
  settled_days_ago: Days?,
  is_evened: Bool,
) {
  set_time_limit(120s)
  var diary = situation.diary("Car loan")
  diary.apply(:set_evened(is_evened))
  if settled_days_ago is some(days) {
    diary.apply(:record(diary.next_dues(:bill)[0].payment(march(1 - days))))
  }

  plan = Plan(diary, march(1))
  for name in usual_names {
    for percent in [10, 90, 100, 125, 200] {
      usual = Usual { name_key: names.key(name), name, price: situation.owed * percent, spread: 1 }
      tap = Readings.of_usual(usual, diary, plan)
      line = Readings("{name} {plain(usual.price)}", diary, plan)
      if line.chosen(none)?.entry.kind is some(:purchase(_)) {
        expect tap.chosen(none)?.entry == purchase(name, usual.price, march(1))
      } else {
        expect tap.chosen(none) is none
        expect tap.options[0].entry.turn() == line.options[0].entry.turn()
      }
    }
  }
}

data Cup { age: u8, cents: u8, is_coffee: Bool }

// A purchase may be dated tomorrow, after flying west.
const ages: List<Int> = [-1, 0, 1, 59, 60, 400]

test "a line with no amount has the price of the latest purchase, as a usual does" (
  cups: List<Cup>,
  line_age: Days,
) {
  var diary = Diary(800_00, march(1))
  for cup in cups {
    name = if cup.is_coffee { "My COFFEE" } else { "Tea" }
    diary.apply(:record(purchase(name, cup.cents, march(1 - ages[cup.age % ages.size]))))
  }

  var newest_first = List<Cup>()
  for age in [0, 1, 59, 60, 400, -1] {
    newest_first += cups.reversed().filter(it => it.is_coffee and ages[it.age % ages.size] == age)
  }

  text = "a coffee {line_age} days ago"
  latest = newest_first.first() else {
    expect readings_of(text, diary, march(1)) fails Problem.no_amount
    return
  }

  price = readings_of(text, diary, march(1)).options[0].entry.amount
  expect price == latest.cents
  expect find_usuals(diary, march(1)).all(usual => usual.name == "Tea" or usual.price == price)
}
